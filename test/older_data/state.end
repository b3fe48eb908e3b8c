
3875899025 16071 30 2 4857
