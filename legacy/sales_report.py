"""The older module: prints the monthly sales report.

Another department depends on this exact layout, and the command is checked against it on every run.
Don't change it to suit the command.
"""
from collections import namedtuple
from itertools import groupby
from operator import attrgetter

# The date is text, such as "2026-12-03". The quantity and the cents are whole numbers.
Sale = namedtuple("Sale", "region branch product date invoice quantity cents")

LEVELS = ("Region", "Branch", "Product")
LABEL_WIDTH = 45
QUANTITY_WIDTH = 9
AMOUNT_WIDTH = 14
PAGE_WIDTH = 72
FOOTER_LINES = 2


def _money(cents):
    whole, fraction = divmod(abs(cents), 100)
    return f"{'-' if cents < 0 else ''}{whole:,}.{fraction:02}"


def _column(figure, width):
    return figure.rjust(width) if len(figure) <= width else "*" * width


def _columns(label, quantity, amount):
    return "  ".join(
        [label.ljust(LABEL_WIDTH), _column(quantity, QUANTITY_WIDTH), _column(amount, AMOUNT_WIDTH)]
    )


def _figures(label, quantity, cents):
    return _columns(label, f"{quantity:,}", _money(cents))


def _total(label, sales):
    quantity = sum(sale.quantity for sale in sales)
    cents = sum(sale.cents for sale in sales)
    return _figures(label[:LABEL_WIDTH], quantity, cents)


class _Printer:
    def __init__(self, month, page_length):
        self.month = month
        self.page_length = page_length
        self.pages = []
        self.open_groups = []  # The names whose headings are printed, and whose totals aren't.
        self.quantity = 0
        self.cents = 0
        self.start_page()

    def write(self, line):
        self.pages[-1].append(line + "\n")

    def start_page(self):
        self.pages.append([])
        title = f"SALES REPORT FOR {self.month}"
        self.write(title + f"Page {len(self.pages)}".rjust(PAGE_WIDTH - len(title)))
        self.write("")
        self.write(_columns("Region / Branch / Product / Sale", "Quantity", "Amount"))
        self.write("-" * PAGE_WIDTH)

    def end_page(self, last_line):
        self.write("-" * PAGE_WIDTH)
        self.write(last_line)

    def need(self, lines, gap=False):
        """Makes room for lines that stay together. A page break takes the place of their gap."""
        if len(self.pages[-1]) + gap + lines + FOOTER_LINES <= self.page_length:
            if gap:
                self.write("")
            return
        self.end_page(_figures("Carried forward", self.quantity, self.cents))
        self.start_page()
        self.write(_figures("Brought forward", self.quantity, self.cents))
        for depth, name in enumerate(self.open_groups):
            self.write(f"{'  ' * depth}{LEVELS[depth]} (continued): {name}")

    def print_sale(self, sale, is_last):
        """Prints a sale below any headings that it opens. The last leaves room for its total."""
        new_depths = range(len(self.open_groups), len(LEVELS))
        follows_a_branch = len(new_depths) > 1 and not self.pages[-1][-1].startswith("-")
        self.need(len(new_depths) + 1 + is_last, gap=follows_a_branch)
        for depth in new_depths:
            self.write(f"{'  ' * depth}{LEVELS[depth]}: {sale[depth]}")
            self.open_groups.append(sale[depth])
        self.write(_figures(f"      {sale.date}  {sale.invoice}", sale.quantity, sale.cents))
        self.quantity += sale.quantity
        self.cents += sale.cents

    def print_groups(self, sales, depth):
        for name, members in groupby(sales, lambda sale: sale[depth]):
            members = list(members)
            if LEVELS[depth] == "Product":
                for count, sale in enumerate(members, 1):
                    self.print_sale(sale, count == len(members))
            else:
                self.print_groups(members, depth + 1)
                self.need(1)
            self.write(_total(f"{'  ' * depth}Total for {name}", members))
            self.open_groups.pop()


def print_report(month, sales, page_length=60):
    """Returns the report for a month such as "2026-12", with a form feed between its pages."""
    sales = sorted(sales, key=attrgetter("region", "branch", "product", "date"))
    printer = _Printer(month, page_length)
    printer.print_groups(sales, 0)
    printer.need(1, gap=bool(sales))
    printer.write(_total("GRAND TOTAL", sales))
    printer.end_page("END OF REPORT")
    return "\f".join("".join(page) for page in printer.pages)
