
2370658513 8325 12 2 4747
