.progress { gap: 0.5rem }
