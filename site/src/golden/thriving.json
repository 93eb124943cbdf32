{"seed":3,"plans":[
{"fences":1500,"fodder":2500,"presses":1500,"dividend":16000,"sharing":"by_hands"},
{"fences":1500,"fodder":2500,"presses":0,"dividend":17500,"sharing":"equally"},
{"fences":1500,"fodder":3000,"presses":0,"dividend":16000,"sharing":"by_hands"},
{"fences":1500,"fodder":4500,"presses":0,"dividend":13500,"sharing":"by_goats"},
{"fences":3000,"fodder":6000,"presses":500,"dividend":6000,"sharing":"by_need"},
{"fences":4500,"fodder":8000,"presses":500,"dividend":6000,"sharing":"equally"},
{"fences":4500,"fodder":5000,"presses":2000,"dividend":3000,"sharing":"by_goats"},
{"fences":4500,"fodder":4500,"presses":5000,"dividend":2500,"sharing":"by_goats"},
{"fences":3000,"fodder":3000,"presses":5000,"dividend":4000,"sharing":"by_hands"},
{"fences":4500,"fodder":4500,"presses":4500,"dividend":5500,"sharing":"by_goats"},
{"fences":3000,"fodder":5000,"presses":3000,"dividend":4000,"sharing":"by_need"},
{"fences":4500,"fodder":5500,"presses":4000,"dividend":6500,"sharing":"by_goats"},
{"fences":4500,"fodder":4500,"presses":3500,"dividend":8000,"sharing":"by_hands"},
{"fences":4500,"fodder":6500,"presses":4500,"dividend":4000,"sharing":"by_need"},
{"fences":4500,"fodder":6500,"presses":6500,"dividend":3500,"sharing":"by_goats"},
{"fences":4500,"fodder":5000,"presses":4000,"dividend":5500,"sharing":"by_hands"},
{"fences":4500,"fodder":5000,"presses":6500,"dividend":4000,"sharing":"by_need"},
{"fences":4500,"fodder":5000,"presses":6500,"dividend":4500,"sharing":"by_hands"},
{"fences":6000,"fodder":6000,"presses":6500,"dividend":6000,"sharing":"by_goats"},
{"fences":4500,"fodder":4000,"presses":3500,"dividend":5000,"sharing":"equally"},
{"fences":6000,"fodder":6000,"presses":5500,"dividend":5000,"sharing":"by_goats"},
{"fences":6000,"fodder":5000,"presses":7500,"dividend":6000,"sharing":"by_hands"},
{"fences":6000,"fodder":5000,"presses":8500,"dividend":5000,"sharing":"by_need"},
{"fences":6000,"fodder":5000,"presses":7000,"dividend":6000,"sharing":"equally"},
{"fences":6000,"fodder":6000,"presses":9000,"dividend":6500,"sharing":"by_hands"},
{"fences":6000,"fodder":7000,"presses":8500,"dividend":8000,"sharing":"equally"},
{"fences":6000,"fodder":7000,"presses":9000,"dividend":8500,"sharing":"by_goats"},
{"fences":6000,"fodder":7000,"presses":10500,"dividend":8000,"sharing":"by_goats"},
{"fences":6000,"fodder":6500,"presses":6500,"dividend":7500,"sharing":"by_hands"},
{"fences":4500,"fodder":4500,"presses":7000,"dividend":5000,"sharing":"equally"},
{"fences":6000,"fodder":6000,"presses":8000,"dividend":7000,"sharing":"by_hands"},
{"fences":6000,"fodder":7500,"presses":11000,"dividend":9000,"sharing":"by_need"},
{"fences":6000,"fodder":7500,"presses":8500,"dividend":9500,"sharing":"by_hands"},
{"fences":4500,"fodder":6500,"presses":4000,"dividend":5500,"sharing":"by_need"},
{"fences":6000,"fodder":7000,"presses":10000,"dividend":11500,"sharing":"by_goats"},
{"fences":6000,"fodder":7000,"presses":8500,"dividend":11000,"sharing":"by_goats"},
{"fences":4500,"fodder":7000,"presses":6000,"dividend":5500,"sharing":"by_need"},
{"fences":6000,"fodder":7500,"presses":8000,"dividend":8500,"sharing":"by_hands"},
{"fences":6000,"fodder":5500,"presses":8000,"dividend":6500,"sharing":"by_need"},
{"fences":6000,"fodder":7000,"presses":10000,"dividend":9000,"sharing":"by_hands"},
{"fences":6000,"fodder":7000,"presses":5500,"dividend":8000,"sharing":"by_goats"},
{"fences":6000,"fodder":7500,"presses":9500,"dividend":9500,"sharing":"by_hands"},
{"fences":6000,"fodder":7000,"presses":10500,"dividend":9500,"sharing":"by_hands"},
{"fences":6000,"fodder":8000,"presses":10000,"dividend":11000,"sharing":"equally"},
{"fences":6000,"fodder":10000,"presses":15000,"dividend":13000,"sharing":"by_hands"},
{"fences":6000,"fodder":9500,"presses":9000,"dividend":13000,"sharing":"equally"},
{"fences":4500,"fodder":6000,"presses":7500,"dividend":4500,"sharing":"by_hands"},
{"fences":6000,"fodder":5500,"presses":5000,"dividend":5000,"sharing":"by_need"},
{"fences":6000,"fodder":8500,"presses":11000,"dividend":11500,"sharing":"equally"},
{"fences":6000,"fodder":10000,"presses":12000,"dividend":13500,"sharing":"by_hands"},
{"fences":6000,"fodder":9000,"presses":9000,"dividend":10000,"sharing":"equally"},
{"fences":6000,"fodder":8000,"presses":11500,"dividend":12500,"sharing":"by_need"},
{"fences":6000,"fodder":10000,"presses":7500,"dividend":7500,"sharing":"equally"},
{"fences":6000,"fodder":7000,"presses":6000,"dividend":7500,"sharing":"by_need"},
{"fences":6000,"fodder":9000,"presses":12000,"dividend":12000,"sharing":"by_hands"},
{"fences":6000,"fodder":10500,"presses":12500,"dividend":17500,"sharing":"by_need"},
{"fences":6000,"fodder":11000,"presses":11500,"dividend":13500,"sharing":"by_hands"},
{"fences":6000,"fodder":10000,"presses":13000,"dividend":15000,"sharing":"by_goats"},
{"fences":6000,"fodder":10000,"presses":11500,"dividend":16000,"sharing":"equally"},
{"fences":6000,"fodder":10000,"presses":13500,"dividend":17000,"sharing":"by_goats"}
]}
