expect find("3.5, 1/2, 3rd.") == ["3.5", "1/2", "3rd"]
expect find("1,000 1,00 1,0000") == ["1000", "1", "00", "1", "0000"]
expect find("½ 40¹ (.5) 30-40") == ["1/2", "40", "1", "5", "30", "40"]
expect find(" - ") == []
