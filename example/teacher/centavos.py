import sys

for line in sys.stdin:
    day, item, price = line.strip().split(";")
    print(f"{day};{item};{int(price.replace(',', ''))}")
