.choices { display: grid; gap: 0.75rem }
.choice { display: grid }
