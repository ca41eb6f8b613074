04/01/2027; Macaxeira; R$ 7,50
04/01/2027; Feijão verde; R$ 12,00
04/01/2027; MANGA; R$ 6,25
05/01/2027; Peixe ; R$ 32,00
06/01/2027; sabão; R$ 4,35
07/01/2027; Caju; R$ 9,00
09/01/2027; Charque; R$ 27,90
09/01/2027; Cuscuz; R$ 3,80
11/01/2027; Macaxeira; R$ 8,00
11/01/2027; Bolo de rolo; R$ 18,50
13/01/2027; Manga; R$ 5,75
14/01/2027; Peixe; R$ 29,00
16/01/2027; Sabão; R$ 4,50
16/01/2027; Feijão verde; R$ 11,20
