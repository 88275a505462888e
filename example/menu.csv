date,meal,recipe,per_head
2027-03-01,Breakfast,Porridge,1/2
2027-03-02,Breakfast,Porridge,1/2
2027-03-02,Dinner,Tomato Soup,250 ml
2027-03-02,Dinner,Chicken Pie,
2027-03-05,Breakfast,Porridge,1/2
2027-03-05,Lunch,Tomato Soup,400 ml
2027-03-06,Breakfast,Porridge,1/2
2027-03-06,Dinner,Chicken Pie,
2027-03-08,Breakfast,Porridge,1/2
2027-03-08,Lunch,Tomato Soup,400 ml
