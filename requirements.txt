# files: legacy/turnbook.py
