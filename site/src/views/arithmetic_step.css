.quotient { display: grid; text-align: center; overflow-wrap: anywhere }
.quotient span { padding: 0.1rem 0.4rem }
.quotient span + span { border-top: 2px solid }
.result { display: flex; align-items: center; gap: 0.7rem }
