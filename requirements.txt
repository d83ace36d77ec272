# files: legacy/quoting.py
