"""What the scripts in test/ share. Nothing here is a test, and no script imports another."""
