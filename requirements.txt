# files: legacy/wellpack.py
