"""What the scripts in test/ and slow/ share. Nothing here is a test, and no script imports another."""
