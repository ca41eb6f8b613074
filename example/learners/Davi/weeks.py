import sys
from datetime import datetime, timedelta

spent = {}
for line in sys.stdin.readlines():
    day, kind, centavos = line.strip().split(";")
    date = datetime.strptime(day, "%d/%m/%Y")
    while date.weekday() != 0:
        date = date - timedelta(days=1)
    if date not in spent:
        spent[date] = {}
    spent[date][kind] = spent[date].get(kind, 0) + int(centavos)


def show(kind, centavos):
    print("  %-14s R$ %3d,%02d" % (kind, centavos // 100, centavos % 100))


for monday in sorted(spent):
    print("Week of " + monday.strftime("%d/%m/%Y"))
    for kind in sorted(spent[monday]):
        show(kind, spent[monday][kind])
    show("total", sum(spent[monday].values()))
