# files: legacy/sales_report.py
