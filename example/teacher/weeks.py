import sys
from collections import Counter, defaultdict
from datetime import datetime, timedelta

weeks = defaultdict(Counter)
for line in sys.stdin:
    day, kind, centavos = line.strip().split(";")
    date = datetime.strptime(day, "%d/%m/%Y")
    weeks[date - timedelta(days=date.weekday())][kind] += int(centavos)

for monday, kinds in sorted(weeks.items()):
    print(f"Week of {monday:%d/%m/%Y}")
    for kind, centavos in sorted(kinds.items()) + [("total", sum(kinds.values()))]:
        print(f"  {kind:<14} R$ {centavos // 100:>3},{centavos % 100:02}")
