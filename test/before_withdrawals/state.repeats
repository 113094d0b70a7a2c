å`kaŸµ	B¬%…jlt¬‚Ø×J™}.Æ ,ÃŸ”Y–