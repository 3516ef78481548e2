{"before":{"standings":[{"help":"partly_worked","streak":0},{"help":"partly_worked","streak":0},{"help":"partly_worked","streak":0}],"finished":2,"history":[{"number":2,"kind":"liquid","medicine":"drizzlepuff","answer":"8.8 mL","slips":[]},{"number":1,"kind":"tablets","medicine":"drizzlepuff","answer":"3 tablets","slips":[]}]},"topic":"dose_rate","number":3,"attempt":{"problem":{"kind":"dose_rate","medicine":"drizzlepuff","facts":[{"role":"dose","top":{"amount":5.000,"units":["mcg"]},"bottom":{"amount":1.000,"units":["kg","minute"]}},{"role":"weight","top":{"amount":70.000,"units":["kg"]},"bottom":{"amount":1.000,"units":[]}},{"role":"strength","top":{"amount":150.000,"units":["mg"]},"bottom":{"amount":500.000,"units":["ml"]}},{"role":"contents","top":{"amount":500.000,"units":["ml"]},"bottom":{"amount":1.000,"units":["bag"]}},{"role":"metric","top":{"amount":1.000,"units":["g"]},"bottom":{"amount":1000.000,"units":["mg"]}},{"role":"metric","top":{"amount":1.000,"units":["mg"]},"bottom":{"amount":1000.000,"units":["mcg"]}},{"role":"metric","top":{"amount":1.000,"units":["liter"]},"bottom":{"amount":1000.000,"units":["ml"]}},{"role":"conversion","top":{"amount":1.000,"units":["kg"]},"bottom":{"amount":2.200,"units":["lb"]}},{"role":"conversion","top":{"amount":1.000,"units":["hour"]},"bottom":{"amount":60.000,"units":["minute"]}}],"solution":[{"fact":{"role":"dose","top":{"amount":5.000,"units":["mcg"]},"bottom":{"amount":1.000,"units":["kg","minute"]}},"is_flipped":false},{"fact":{"role":"weight","top":{"amount":70.000,"units":["kg"]},"bottom":{"amount":1.000,"units":[]}},"is_flipped":false},{"fact":{"role":"metric","top":{"amount":1.000,"units":["mg"]},"bottom":{"amount":1000.000,"units":["mcg"]}},"is_flipped":false},{"fact":{"role":"strength","top":{"amount":150.000,"units":["mg"]},"bottom":{"amount":500.000,"units":["ml"]}},"is_flipped":true},{"fact":{"role":"conversion","top":{"amount":1.000,"units":["hour"]},"bottom":{"amount":60.000,"units":["minute"]}},"is_flipped":true}]},"stage":"arithmetic","chain":[{"fact":{"role":"dose","top":{"amount":5.000,"units":["mcg"]},"bottom":{"amount":1.000,"units":["kg","minute"]}},"is_flipped":false},{"fact":{"role":"weight","top":{"amount":70.000,"units":["kg"]},"bottom":{"amount":1.000,"units":[]}},"is_flipped":false},{"fact":{"role":"metric","top":{"amount":1.000,"units":["mg"]},"bottom":{"amount":1000.000,"units":["mcg"]}},"is_flipped":false},{"fact":{"role":"strength","top":{"amount":150.000,"units":["mg"]},"bottom":{"amount":500.000,"units":["ml"]}},"is_flipped":true},{"fact":{"role":"conversion","top":{"amount":1.000,"units":["hour"]},"bottom":{"amount":60.000,"units":["minute"]}},"is_flipped":true}],"efforts":[{"help":"partly_worked","mark":"clean","slips":[]},{"help":"partly_worked","mark":"dangerous","slips":["tenfold"]},{"help":"partly_worked","mark":"clean","slips":[]}]}}
