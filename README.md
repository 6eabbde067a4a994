# Backup Power Unit
A TCP server that plays an uninterruptible power supply, for testing shutdown scripts.
