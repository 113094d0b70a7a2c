¨€úû¯,†§ÈtÆfÔ˜ÎðG¢­ãA®þ"uÐ¨6;–YF