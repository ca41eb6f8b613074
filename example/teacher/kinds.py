import sys

KINDS = {
    "macaxeira": "staples", "feijão verde": "staples", "cuscuz": "staples",
    "manga": "fruit", "caju": "fruit",
    "peixe": "meat and fish", "charque": "meat and fish",
    "sabão": "household",
}

for line in sys.stdin:
    day, item, centavos = line.strip().split(";")
    print(f"{day};{KINDS.get(item, 'other')};{centavos}")
