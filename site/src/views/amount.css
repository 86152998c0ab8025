.amount { white-space: nowrap; }
