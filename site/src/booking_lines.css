.booking { margin-block: 0 }
