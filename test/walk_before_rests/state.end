
172517350 9470 13 2 4953
