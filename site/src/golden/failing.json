{"seed":987654321,"plans":[
{"fences":0,"fodder":500,"presses":9000,"dividend":11000,"sharing":"by_goats"},
{"fences":0,"fodder":2500,"presses":3500,"dividend":13500,"sharing":"by_need"},
{"fences":0,"fodder":4000,"presses":3500,"dividend":9500,"sharing":"equally"},
{"fences":0,"fodder":500,"presses":5000,"dividend":13000,"sharing":"by_need"},
{"fences":0,"fodder":4500,"presses":2500,"dividend":8000,"sharing":"by_need"},
{"fences":0,"fodder":3500,"presses":1000,"dividend":11000,"sharing":"equally"},
{"fences":0,"fodder":4000,"presses":5000,"dividend":5000,"sharing":"by_goats"},
{"fences":0,"fodder":1000,"presses":4500,"dividend":12500,"sharing":"by_hands"},
{"fences":6000,"fodder":4000,"presses":9000,"dividend":25000,"sharing":"by_need"},
{"fences":0,"fodder":3500,"presses":5500,"dividend":1000,"sharing":"equally"},
{"fences":0,"fodder":3500,"presses":2500,"dividend":6500,"sharing":"by_need"},
{"fences":0,"fodder":500,"presses":3500,"dividend":13000,"sharing":"by_hands"},
{"fences":0,"fodder":2000,"presses":7500,"dividend":5000,"sharing":"equally"},
{"fences":0,"fodder":2500,"presses":4000,"dividend":10000,"sharing":"by_goats"},
{"fences":0,"fodder":1500,"presses":3000,"dividend":9500,"sharing":"by_hands"},
{"fences":0,"fodder":2500,"presses":5500,"dividend":7000,"sharing":"by_hands"},
{"fences":0,"fodder":3500,"presses":4000,"dividend":6000,"sharing":"by_goats"},
{"fences":13500,"fodder":4500,"presses":7500,"dividend":57500,"sharing":"equally"},
{"fences":0,"fodder":3500,"presses":6500,"dividend":13000,"sharing":"by_goats"},
{"fences":0,"fodder":500,"presses":9500,"dividend":10000,"sharing":"by_hands"},
{"fences":0,"fodder":3500,"presses":3000,"dividend":13500,"sharing":"by_hands"},
{"fences":0,"fodder":2000,"presses":500,"dividend":16000,"sharing":"by_goats"},
{"fences":0,"fodder":4500,"presses":2000,"dividend":12000,"sharing":"by_need"},
{"fences":0,"fodder":2000,"presses":500,"dividend":20500,"sharing":"by_goats"},
{"fences":0,"fodder":3000,"presses":3500,"dividend":19000,"sharing":"by_need"},
{"fences":0,"fodder":4500,"presses":6000,"dividend":19000,"sharing":"by_hands"},
{"fences":6000,"fodder":3000,"presses":4500,"dividend":23500,"sharing":"by_need"},
{"fences":0,"fodder":1000,"presses":2500,"dividend":10500,"sharing":"equally"},
{"fences":0,"fodder":500,"presses":6000,"dividend":9000,"sharing":"by_need"},
{"fences":0,"fodder":1000,"presses":9000,"dividend":6500,"sharing":"by_need"},
{"fences":0,"fodder":4500,"presses":9500,"dividend":5000,"sharing":"by_hands"},
{"fences":0,"fodder":3500,"presses":3500,"dividend":5500,"sharing":"by_hands"},
{"fences":0,"fodder":1000,"presses":4500,"dividend":17000,"sharing":"equally"},
{"fences":0,"fodder":500,"presses":5500,"dividend":19500,"sharing":"equally"},
{"fences":0,"fodder":3500,"presses":1500,"dividend":13000,"sharing":"equally"},
{"fences":6000,"fodder":3500,"presses":2000,"dividend":19500,"sharing":"by_hands"},
{"fences":0,"fodder":2500,"presses":2000,"dividend":13000,"sharing":"equally"},
{"fences":0,"fodder":4500,"presses":7000,"dividend":10000,"sharing":"by_need"},
{"fences":0,"fodder":1000,"presses":3500,"dividend":18500,"sharing":"by_need"},
{"fences":0,"fodder":4500,"presses":1500,"dividend":500,"sharing":"by_need"},
{"fences":0,"fodder":4000,"presses":6500,"dividend":2000,"sharing":"equally"},
{"fences":0,"fodder":1500,"presses":1000,"dividend":6500,"sharing":"by_goats"},
{"fences":0,"fodder":3000,"presses":7500,"dividend":4000,"sharing":"by_hands"},
{"fences":0,"fodder":1500,"presses":0,"dividend":5000,"sharing":"by_goats"},
{"fences":10500,"fodder":4500,"presses":2500,"dividend":29000,"sharing":"equally"},
{"fences":0,"fodder":2000,"presses":1000,"dividend":9000,"sharing":"by_hands"},
{"fences":0,"fodder":4500,"presses":2000,"dividend":5500,"sharing":"by_hands"},
{"fences":0,"fodder":4000,"presses":3500,"dividend":6000,"sharing":"equally"},
{"fences":0,"fodder":1500,"presses":500,"dividend":6000,"sharing":"by_goats"},
{"fences":0,"fodder":2000,"presses":4500,"dividend":7500,"sharing":"by_hands"},
{"fences":0,"fodder":1000,"presses":4500,"dividend":8000,"sharing":"by_need"},
{"fences":0,"fodder":500,"presses":2500,"dividend":9500,"sharing":"equally"},
{"fences":0,"fodder":3500,"presses":2000,"dividend":4500,"sharing":"by_hands"},
{"fences":4500,"fodder":3500,"presses":4000,"dividend":9500,"sharing":"equally"},
{"fences":0,"fodder":1000,"presses":2500,"dividend":7500,"sharing":"equally"},
{"fences":0,"fodder":1000,"presses":7000,"dividend":7000,"sharing":"by_goats"},
{"fences":0,"fodder":500,"presses":4000,"dividend":7000,"sharing":"by_hands"},
{"fences":0,"fodder":3000,"presses":7000,"dividend":2500,"sharing":"by_need"},
{"fences":0,"fodder":4500,"presses":5000,"dividend":500,"sharing":"by_need"},
{"fences":0,"fodder":2000,"presses":2000,"dividend":7500,"sharing":"by_hands"}
]}
