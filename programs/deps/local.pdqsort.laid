17a4771e7da40e3b1e6b8d20eff1017e9db6faa8450f6711d3f1816063b68c5e7575c6970c441e6cc2ea82d94f5747ed
