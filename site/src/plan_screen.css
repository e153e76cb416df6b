.progress { width: 13rem }
