# files: legacy/tallybook.py
