{
  "steps": [
    { "title": "Tidy up", "learner": "Ana", "command": "python3 tidy.py", "understudy": "python3 tidy.py" },
    { "title": "Count centavos", "learner": "Bruno", "command": "python3 centavos.py", "understudy": "python3 centavos.py" },
    { "title": "Sort into kinds", "learner": "Célia", "command": "python3 kinds.py", "understudy": "python3 kinds.py" },
    { "title": "Add up each week", "learner": "Davi", "command": "python3 weeks.py", "understudy": "python3 weeks.py" }
  ]
}
