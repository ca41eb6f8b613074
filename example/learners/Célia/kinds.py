# The mistake to find: one purchase makes this loop forever.
import sys

items = ["macaxeira", "feijão verde", "cuscuz", "manga", "caju", "peixe", "charque", "sabão"]
kinds = ["staples", "staples", "staples", "fruit", "fruit", "meat and fish", "meat and fish", "household"]

for line in sys.stdin:
    day, item, centavos = line.strip().split(";")
    i = 0
    while items[i] != item:
        i = (i + 1) % len(items)
    print(day + ";" + kinds[i] + ";" + centavos)
