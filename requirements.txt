# files: legacy/quoted_reply.py
