{"chapter":"petanu","past":[{"farms":[{"plan":{"calendar":"middle","reason":"persuaded"},"pests":370,"crop":{"standing":0,"harvested":189,"lost_to_thirst":0,"lost_to_pests":11}},{"plan":{"calendar":"late","reason":"tradition"},"pests":733,"crop":{"standing":0,"harvested":119,"lost_to_thirst":0,"lost_to_pests":81}},{"plan":{"calendar":"late","reason":"tradition"},"pests":736,"crop":{"standing":0,"harvested":157,"lost_to_thirst":0,"lost_to_pests":43}},{"plan":{"calendar":"middle","reason":"tradition"},"pests":275,"crop":{"standing":0,"harvested":139,"lost_to_thirst":0,"lost_to_pests":61}},{"plan":{"calendar":"rains","reason":"tradition"},"pests":155,"crop":{"standing":0,"harvested":128,"lost_to_thirst":0,"lost_to_pests":72}},{"plan":{"calendar":"middle","reason":"tradition"},"pests":370,"crop":{"standing":0,"harvested":164,"lost_to_thirst":29,"lost_to_pests":7}},{"plan":{"calendar":"rains","reason":"tradition"},"pests":59,"crop":{"standing":0,"harvested":126,"lost_to_thirst":0,"lost_to_pests":74}},{"plan":{"calendar":"early","reason":"tradition"},"pests":31,"crop":{"standing":0,"harvested":113,"lost_to_thirst":15,"lost_to_pests":72}}]}],"current":{"farms":[{"plan":{"calendar":"middle","reason":"unbeaten"},"pests":1000,"crop":{"standing":0,"harvested":65,"lost_to_thirst":0,"lost_to_pests":35}},{"plan":{"calendar":"middle","reason":{"copied":{"village":3,"calendar":"middle","harvest":139}}},"pests":742,"crop":{"standing":0,"harvested":74,"lost_to_thirst":0,"lost_to_pests":26}},{"plan":{"calendar":"middle","reason":{"copied":{"village":0,"calendar":"middle","harvest":189}}},"pests":971,"crop":{"standing":0,"harvested":67,"lost_to_thirst":0,"lost_to_pests":33}},{"plan":{"calendar":"late","reason":{"copied":{"village":2,"calendar":"late","harvest":157}}},"pests":708,"crop":{"standing":87,"harvested":0,"lost_to_thirst":0,"lost_to_pests":13}},{"plan":{"calendar":"middle","reason":{"copied":{"village":3,"calendar":"middle","harvest":139}}},"pests":614,"crop":{"standing":0,"harvested":82,"lost_to_thirst":0,"lost_to_pests":18}},{"plan":{"calendar":"middle","reason":"unbeaten"},"pests":1000,"crop":{"standing":0,"harvested":53,"lost_to_thirst":17,"lost_to_pests":30}},{"plan":{"calendar":"middle","reason":{"copied":{"village":3,"calendar":"middle","harvest":139}}},"pests":424,"crop":{"standing":0,"harvested":91,"lost_to_thirst":0,"lost_to_pests":9}},{"plan":{"calendar":"rains","reason":{"copied":{"village":4,"calendar":"rains","harvest":128}}},"pests":441,"crop":{"standing":93,"harvested":91,"lost_to_thirst":2,"lost_to_pests":14}}]},"month":5,"shares":[4,5],"pledges":[null,"late",null,null,null,null,null,null]}