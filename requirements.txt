# files: legacy/libras.py
