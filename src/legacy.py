"""The Python side of legacy.stet, which converts between its types and the older module's."""
from datetime import date
from decimal import Decimal

import sales_report
from stet import Sale, Unreadable


def _to_legacy(sale):
    groups = sale.region, sale.branch, sale.product
    cents = int(sale.amount.scaleb(2))
    return sales_report.Sale(*groups, sale.date.isoformat(), sale.invoice, sale.quantity, cents)


def _from_legacy(sale):
    groups = sale.region, sale.branch, sale.product
    amount = Decimal(sale.cents).scaleb(-2)
    return Sale(*groups, date.fromisoformat(sale.date), sale.invoice, sale.quantity, amount)


def print_report(month, sales, page_length):
    month_text = f"{month.year:04}-{month.month:02}"
    return sales_report.print_report(month_text, map(_to_legacy, sales), page_length)


def extract(report):
    try:
        return [_from_legacy(sale) for sale in sales_report.extract(report)]
    except sales_report.ReportError as error:
        raise Unreadable(str(error))
