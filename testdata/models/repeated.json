{"ACME": {}, "ACME": {}}
