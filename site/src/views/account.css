.count { white-space: nowrap }
