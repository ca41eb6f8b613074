# The mistake to find: some prices lose a centavo.
import sys

for line in sys.stdin:
    day, item, price = line.strip().split(";")
    reais = float(price.replace(",", "."))
    print(day + ";" + item + ";" + str(int(reais * 100)))
