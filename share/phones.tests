expect show(14155550100) == "(415) 555-0100"
expect show(442079460000) == "+44 20 7946 0000"
expect show(61298765432) == "+61 2 9876 5432"
expect show(35312345678) == "+353 1234 5678"
