{"name": "etna", "sites": {"rim": ["R1", "R2"], "flank": ["F1"], "town": ["T1"]}}
