// Starts the built server on before_classes/, which is the data of the last build without classes.
// There Ann drilled H2, scheduled two weeks at C6 and played the first. The reports below are the
// ones that that build gave.
import exec
import web
import ./built_server { ensure, log_in, start_on }

const old_data = embed "before_classes/"

const first_report = `{"week":1,"dug":[{"plot":"C6","level":0,"to":"topsoil:C6","tons":1000,"estimated":null,"actual":{"alumina":15.00,"silica":40.00}},{"plot":"C6","level":1,"to":"dump","tons":10000,"estimated":null,"actual":{"alumina":38.47,"silica":4.72}}],"outcome":{"earned":-164000,"money":{"sales":0,"fines":0,"drilling":-20000,"digging":-44000,"hauling":0,"rail":0,"bonds_paid":-100000,"bonds_returned":0},"sailing":null,"stockpiles":[{"place":"stockpile:1","tons":0},{"place":"stockpile:2","tons":0},{"place":"stockpile:3","tons":0}],"land":{"open_plots":1,"restored_plots":0,"restored_hectares":0.00}}}`

const second_report = `{"week":2,"dug":[{"plot":"C6","level":2,"to":"stockpile:1","tons":10000,"estimated":{"alumina":42.92,"silica":1.42},"actual":{"alumina":52.02,"silica":4.55}}],"outcome":{"earned":-40000,"money":{"sales":0,"fines":0,"drilling":0,"digging":-40000,"hauling":0,"rail":0,"bonds_paid":0,"bonds_returned":0},"sailing":null,"stockpiles":[{"place":"stockpile:1","tons":10000,"grade":{"alumina":52.02,"silica":4.55}},{"place":"stockpile:2","tons":0},{"place":"stockpile:3","tons":0}],"land":{"open_plots":1,"restored_plots":0,"restored_hectares":0.00}}}`

fn main() {
  server = start_on(old_data)
  api = log_in("ann")

  game = "0664a1c943e8580558df52c74ba6059a"
  summary = api.request("/games/{game}", web.Request {})
  ensure(summary.text().contains(`"class":null`), "it's a practice game")
  first = api.request("/games/{game}/weeks/1", web.Request {})
  ensure(first.text() == first_report, "week 1's report is kept")

  // A hole that's ordered and canceled leaves week 2 as that build played it.
  holes: Url = "/games/{game}/boreholes"
  before = api.request(holes, web.Request {})
  _ = api.request(holes, web.Request { method: "POST", body: :json(`{"plot":"F5"}`) })
  left = api.request("/games/{game}/boreholes/F5", web.Request { method: "DELETE" })
  ensure(left.text() == before.text(), "only the old borehole is left")

  second = api.request("/games/{game}/weeks/2/play", web.Request { method: "POST" })
  ensure(second.text() == second_report, "week 2 is played on the practice plateau")

  _ = exec.stop(server, :term, 10s)
}
