
1536857597 8832 18 2 4982
