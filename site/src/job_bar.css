.job-bar { justify-content: space-between; gap: 1rem }
