{"chapter":"ayung","past":[],"current":{"farms":[{"plan":{"calendar":"nonstop","reason":"tradition"},"pests":120,"crop":{"standing":0,"harvested":0,"lost_to_thirst":0,"lost_to_pests":0}},{"plan":{"calendar":"nonstop","reason":"tradition"},"pests":120,"crop":{"standing":0,"harvested":0,"lost_to_thirst":0,"lost_to_pests":0}},{"plan":{"calendar":"nonstop","reason":"tradition"},"pests":120,"crop":{"standing":0,"harvested":0,"lost_to_thirst":0,"lost_to_pests":0}},{"plan":{"calendar":"nonstop","reason":"tradition"},"pests":120,"crop":{"standing":0,"harvested":0,"lost_to_thirst":0,"lost_to_pests":0}},{"plan":{"calendar":"nonstop","reason":"tradition"},"pests":120,"crop":{"standing":0,"harvested":0,"lost_to_thirst":0,"lost_to_pests":0}},{"plan":{"calendar":"nonstop","reason":"tradition"},"pests":120,"crop":{"standing":0,"harvested":0,"lost_to_thirst":0,"lost_to_pests":0}},{"plan":{"calendar":"nonstop","reason":"tradition"},"pests":120,"crop":{"standing":0,"harvested":0,"lost_to_thirst":0,"lost_to_pests":0}},{"plan":{"calendar":"nonstop","reason":"tradition"},"pests":120,"crop":{"standing":0,"harvested":0,"lost_to_thirst":0,"lost_to_pests":0}},{"plan":{"calendar":"nonstop","reason":"tradition"},"pests":120,"crop":{"standing":0,"harvested":0,"lost_to_thirst":0,"lost_to_pests":0}},{"plan":{"calendar":"nonstop","reason":"tradition"},"pests":120,"crop":{"standing":0,"harvested":0,"lost_to_thirst":0,"lost_to_pests":0}},{"plan":{"calendar":"late","reason":"tradition"},"pests":120,"crop":{"standing":0,"harvested":0,"lost_to_thirst":0,"lost_to_pests":0}},{"plan":{"calendar":"middle","reason":"tradition"},"pests":120,"crop":{"standing":0,"harvested":0,"lost_to_thirst":0,"lost_to_pests":0}},{"plan":{"calendar":"middle","reason":"tradition"},"pests":120,"crop":{"standing":0,"harvested":0,"lost_to_thirst":0,"lost_to_pests":0}},{"plan":{"calendar":"nonstop","reason":"tradition"},"pests":120,"crop":{"standing":0,"harvested":0,"lost_to_thirst":0,"lost_to_pests":0}},{"plan":{"calendar":"late","reason":"tradition"},"pests":120,"crop":{"standing":0,"harvested":0,"lost_to_thirst":0,"lost_to_pests":0}},{"plan":{"calendar":"late","reason":"tradition"},"pests":120,"crop":{"standing":0,"harvested":0,"lost_to_thirst":0,"lost_to_pests":0}}]},"month":0,"shares":[5,5,5,5],"pledges":[null,null,null,null,null,null,null,null,null,null,null,null,null,null,null,null]}