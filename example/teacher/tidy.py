import sys

for line in sys.stdin:
    print(";".join(field.strip().lower() for field in line.replace("R$", "").split(";")))
