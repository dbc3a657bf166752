# files: legacy/reorder.py
