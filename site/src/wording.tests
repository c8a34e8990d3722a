expect [0.0, 0.3, 1.0 / 24.0, 1.0].map(percent) == ["0%", "30%", "4.2%", "100%"]
expect percent(0.0000123456) == "0.00123%"
expect percent(0.99996) == "99.996%"
expect percent(1.0 / 2e9) == "0.00000005%"
expect out_of(Score(1226, 1300)) == "1,226 out of 1,300"
expect [1, 2, 3, 11, 22, 113].map(ordinal) == ["1st", "2nd", "3rd", "11th", "22nd", "113th"]
expect listed(["Ely", "Rye", "Wem"]) == "Ely, Rye and Wem"
expect listed(["Ely", "Rye", "Wem", "Usk"]) == "Ely and 3 others"
expect how_often(0.0008) == "about once in 1,250 years"
