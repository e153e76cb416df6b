.new-box { max-width: 48rem }
