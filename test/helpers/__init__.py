"""What the scripts in test/ share. Nothing here runs by itself."""
