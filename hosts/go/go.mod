module mealorders

go 1.22
