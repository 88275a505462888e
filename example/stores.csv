ingredient,amount,use_by
Milk,15 l,2027-03-02
Rolled oats,4 kg,2027-06-30
Flour,20 lb,2027-05-01
Tomatoes,30 cans,forever
