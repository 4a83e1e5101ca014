# files: legacy/kitchen.py
