
3500251680 5561 18 2 3982
