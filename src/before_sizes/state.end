
3755992687 29089 51 2 4718
