import sys

for line in sys.stdin:
    parts = line.split(";")
    day = parts[0].strip()
    item = parts[1].strip().lower()
    price = parts[2].replace("R$", "").strip()
    print(day + ";" + item + ";" + price)
