"""Records sample profiles: python3 samples/record.py FOLDER

It runs a small job as it was yesterday and as it is today, after the edits below. For --mine, it runs
another before and after a change to one logging call.
"""
import cProfile
import os
import sys

YESTERDAY = '''\
def checksum(record):
    total = 0
    for step in range(2000):
        total += record * step % 7
    return total

def parse(record):
    return checksum(record)

def load_orders():
    for record in range(1500):
        parse(record)

def load_refunds():
    for record in range(500):
        parse(record)

def look_up_rate(day):
    rate = 1
    for step in range(5000):
        rate = (rate + day * step) % 97
    return rate

def convert_prices():
    for day in range(200):
        look_up_rate(day)

def visit_section(depth):
    for step in range(300):
        pass
    if depth > 0:
        visit_list(depth)

def visit_list(depth):
    for step in range(100):
        pass
    visit_section(depth - 1)
    visit_section(depth - 1)

def write_summary():
    for step in range(6000000):
        pass

def main():
    load_orders()
    load_refunds()
    convert_prices()
    visit_section(13)
    write_summary()
'''

EDITS = [
    ("def checksum", "# A new comment\n# moves every function down.\ndef checksum"),
    ("range(2000)", "range(6000)"),  # A helper costs more.
    ("range(200)", "range(800)"),  # Another is called more often.
    ("range(100)", "range(1500)"),  # One side of a mutual recursion costs more.
    ("range(6000000)", "range(1000000)"),  # Something gets faster.
]

QUIET = '''\
import logging, os

log = logging.Logger("job", logging.INFO)
log.addHandler(logging.FileHandler(os.devnull))

def price(order):
    return order * 37 % 101

def summarize(orders):
    for order in orders:
        log.debug("order %d", order)

def main():
    summarize(sorted(range(10000), key=price))
'''


def record(source, path):
    scope = {}
    exec(compile(source, "job.py", "exec"), scope)
    profile = cProfile.Profile()
    profile.runcall(scope["main"])
    profile.dump_stats(path)


if len(sys.argv) != 2:
    sys.exit(__doc__)

folder = sys.argv[1]
today = YESTERDAY
for old, new in EDITS:
    today = today.replace(old, new)

os.makedirs(folder, exist_ok=True)
record(YESTERDAY, os.path.join(folder, "yesterday.prof"))
record(today, os.path.join(folder, "today.prof"))
record(QUIET, os.path.join(folder, "quiet.prof"))
record(QUIET.replace("log.debug", "log.info"), os.path.join(folder, "logged.prof"))
