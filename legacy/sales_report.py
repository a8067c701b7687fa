"""The older module: prints the monthly sales report, and extracts the sales from one.

Another department depends on this exact layout, and the command is checked against it on every run.
Don't change it to suit the command.
"""
import re
from collections import namedtuple
from itertools import groupby
from operator import attrgetter

# The date is text, such as "2026-12-03". The quantity and the cents are whole numbers.
Sale = namedtuple("Sale", "region branch product date invoice quantity cents")

LEVELS = ("Region", "Branch", "Product")
LABEL_WIDTH = 45
QUANTITY_WIDTH = 9
AMOUNT_WIDTH = 14
PAGE_WIDTH = 72
FOOTER_LINES = 2


def _money(cents):
    whole, fraction = divmod(abs(cents), 100)
    return f"{'-' if cents < 0 else ''}{whole:,}.{fraction:02}"


def _column(figure, width):
    return figure.rjust(width) if len(figure) <= width else "*" * width


def _columns(label, quantity, amount):
    return "  ".join(
        [label.ljust(LABEL_WIDTH), _column(quantity, QUANTITY_WIDTH), _column(amount, AMOUNT_WIDTH)]
    )


def _figures(label, quantity, cents):
    return _columns(label, f"{quantity:,}", _money(cents))


def _total(label, sales):
    quantity = sum(sale.quantity for sale in sales)
    cents = sum(sale.cents for sale in sales)
    return _figures(label[:LABEL_WIDTH], quantity, cents)


class _Printer:
    def __init__(self, month, page_length):
        self.month = month
        self.page_length = page_length
        self.pages = []
        self.open_groups = []  # The names whose headings are printed, and whose totals aren't.
        self.quantity = 0
        self.cents = 0
        self.start_page()

    def write(self, line):
        self.pages[-1].append(line + "\n")

    def start_page(self):
        self.pages.append([])
        title = f"SALES REPORT FOR {self.month}"
        self.write(title + f"Page {len(self.pages)}".rjust(PAGE_WIDTH - len(title)))
        self.write("")
        self.write(_columns("Region / Branch / Product / Sale", "Quantity", "Amount"))
        self.write("-" * PAGE_WIDTH)

    def end_page(self, last_line):
        self.write("-" * PAGE_WIDTH)
        self.write(last_line)

    def need(self, lines, gap=False):
        """Makes room for lines that stay together. A page break takes the place of their gap."""
        if len(self.pages[-1]) + gap + lines + FOOTER_LINES <= self.page_length:
            if gap:
                self.write("")
            return
        self.end_page(_figures("Carried forward", self.quantity, self.cents))
        self.start_page()
        self.write(_figures("Brought forward", self.quantity, self.cents))
        for depth, name in enumerate(self.open_groups):
            self.write(f"{'  ' * depth}{LEVELS[depth]} (continued): {name}")

    def print_sale(self, sale, is_last):
        """Prints a sale below any headings that it opens. The last leaves room for its total."""
        new_depths = range(len(self.open_groups), len(LEVELS))
        follows_a_branch = len(new_depths) > 1 and not self.pages[-1][-1].startswith("-")
        self.need(len(new_depths) + 1 + is_last, gap=follows_a_branch)
        for depth in new_depths:
            self.write(f"{'  ' * depth}{LEVELS[depth]}: {sale[depth]}")
            self.open_groups.append(sale[depth])
        self.write(_figures(f"      {sale.date}  {sale.invoice}", sale.quantity, sale.cents))
        self.quantity += sale.quantity
        self.cents += sale.cents

    def print_groups(self, sales, depth):
        for name, members in groupby(sales, lambda sale: sale[depth]):
            members = list(members)
            if LEVELS[depth] == "Product":
                for count, sale in enumerate(members, 1):
                    self.print_sale(sale, count == len(members))
            else:
                self.print_groups(members, depth + 1)
                self.need(1)
            self.write(_total(f"{'  ' * depth}Total for {name}", members))
            self.open_groups.pop()


def print_report(month, sales, page_length=60):
    """Returns the report for a month such as "2026-12", with a form feed between its pages."""
    sales = sorted(sales, key=attrgetter("region", "branch", "product", "date"))
    printer = _Printer(month, page_length)
    printer.print_groups(sales, 0)
    printer.need(1, gap=bool(sales))
    printer.write(_total("GRAND TOTAL", sales))
    printer.end_page("END OF REPORT")
    return "\f".join("".join(page) for page in printer.pages)


class ReportError(ValueError):
    """The report can't be read, or doesn't add up."""


_TITLE = re.compile(r"SALES REPORT FOR \d{4}-\d\d +Page (\d+)")
_HEADING = re.compile(r" *(Region|Branch|Product)( \(continued\))?: (.+)")
_SALE = re.compile(r" {6}(\d{4}-\d\d-\d\d)  (.+)")
_FIGURES = re.compile(r"(.*[^ ]) +(-?\d[\d,]*) +(-?\d[\d,]*\.\d\d)")


def _read_figures(line):
    """Splits a line into its label and its last two words, which are the quantity and the cents."""
    match = _FIGURES.fullmatch(line)
    if not match:
        raise ReportError("expected a quantity and an amount")
    label, *figures = match.groups()
    return label, tuple(int(figure.replace(",", "").replace(".", "")) for figure in figures)


class _Extractor:
    def __init__(self):
        self.sales = []
        self.names = []  # The open groups, as this page's own headings name them.
        self.sums = [(0, 0)]  # The whole report's, and then each open group's.
        self.has_grand_total = False

    def read_page(self, page, number, is_last):
        lines = page.split("\n")
        if lines.pop() != "" or len(lines) < 7:
            raise ReportError("the page is cut short")
        title, _, _, _, *body, rule, last_line = lines
        match = _TITLE.fullmatch(title)
        if not match or int(match[1]) != number:
            raise ReportError("the page's title or number is wrong")
        if set(rule) != {"-"}:
            raise ReportError("the page is cut short")
        if _HEADING.fullmatch(body[-1]):
            raise ReportError("a heading is stranded")

        if number > 1:
            self.read_carry(body.pop(0), "Brought forward")
        self.names = []
        for line in body:
            self.read_line(line)
        if not is_last:
            self.read_carry(last_line, "Carried forward")
        elif last_line != "END OF REPORT" or not self.has_grand_total:
            raise ReportError("the end of the report is missing")

    def read_carry(self, line, label):
        if _read_figures(line) != (label, self.sums[0]):
            raise ReportError(f"{label} isn't the sum of the sales so far")

    def read_line(self, line):
        if heading := _HEADING.fullmatch(line):
            self.read_heading(*heading.groups())
        elif line:
            label, figures = _read_figures(line)
            if sale := _SALE.fullmatch(label):
                self.read_sale(*sale.groups(), *figures)
            else:
                self.read_total(label, figures)

    def read_heading(self, level, is_continued, name):
        if LEVELS.index(level) != len(self.names):
            raise ReportError("a heading is out of place")
        self.names.append(name)
        if not is_continued:
            self.sums.append((0, 0))

    def read_sale(self, date, invoice, quantity, cents):
        if len(self.names) != len(LEVELS):
            raise ReportError("a sale's headings are missing")
        self.sales.append(Sale(*self.names, date, invoice, quantity, cents))
        self.sums = [(count + quantity, amount + cents) for count, amount in self.sums]

    def read_total(self, label, figures):
        if len(self.sums) != len(self.names) + 1:
            raise ReportError("a total's headings are missing")
        if figures != self.sums[-1]:
            raise ReportError(f"{label.strip()} isn't the sum of its sales")
        if self.names and label.startswith(f"{'  ' * (len(self.names) - 1)}Total for "):
            self.names.pop()
            self.sums.pop()
        elif not self.names and label == "GRAND TOTAL":
            self.has_grand_total = True
        else:
            raise ReportError("a total is out of place")


def extract(report):
    """Returns a report's sales in order, or raises ReportError if any sum in it is wrong."""
    extractor = _Extractor()
    pages = report.split("\f")
    for number, page in enumerate(pages, 1):
        try:
            extractor.read_page(page, number, is_last=number == len(pages))
        except ReportError as error:
            raise ReportError(f"page {number}: {error}") from None
    return extractor.sales
