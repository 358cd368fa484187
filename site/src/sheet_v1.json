{"papers":{"name":"Jackalope J-6","is_fictional":true,"empty_weight":2050.0,"empty_arm":39.00,"max_takeoff":3600.0,"max_landing":3500.0,"fuel_capacity":80.0,"fuel_arm":30.00,"fuel_density":6.00,"compartments":[{"id":1,"name":"Front seats","arm":37.00,"seats":2},{"id":2,"name":"Belly pod","arm":54.00,"seats":0,"max_weight":250.0},{"id":3,"name":"Middle row","arm":72.00,"seats":2,"max_weight":400.0},{"id":4,"name":"Rear row","arm":100.00,"seats":2,"max_weight":400.0},{"id":5,"name":"Tail locker","arm":130.00,"seats":0,"max_weight":180.0}],"limit_rows":[{"id":1,"weight":2400.0,"forward":35.00,"aft":49.00},{"id":2,"weight":3200.0,"forward":38.00,"aft":49.00},{"id":3,"weight":3600.0,"forward":42.00,"aft":49.00}]},"day":{"stops":[{"id":1,"name":"Bethel","refuels":false,"fuel":66.0},{"id":2,"name":"Akiachak","refuels":false},{"id":3,"name":"Tuluksak","refuels":false},{"id":4,"name":"Kalskag","refuels":false},{"id":5,"name":"Bethel","refuels":false}],"loads":[{"id":1,"kind":"pilot","name":"Pilot","weight":150.0,"compartment":1,"pickup":1,"drop_off":5},{"id":2,"kind":"passenger","name":"Health aide","weight":165.0,"compartment":1,"pickup":1,"drop_off":3},{"id":3,"kind":"freight","name":"Mail sacks","weight":190.0,"compartment":2,"pickup":1,"drop_off":2},{"id":4,"kind":"freight","name":"Groceries","weight":240.0,"compartment":3,"pickup":1,"drop_off":3},{"id":5,"kind":"freight","name":"Outboard","weight":120.0,"compartment":5,"pickup":1,"drop_off":4},{"id":6,"kind":"freight","name":"Generator","weight":145.0,"compartment":4,"pickup":1,"drop_off":4},{"id":7,"kind":"freight","name":"Dry fish","weight":110.0,"compartment":2,"pickup":2,"drop_off":5},{"id":8,"kind":"passenger","name":"Teacher","weight":180.0,"compartment":4,"pickup":3,"drop_off":5}],"burns":[[[1,2],7.0],[[2,3],9.0],[[3,4],14.0],[[4,5],16.0]],"reserve":12.0}}
