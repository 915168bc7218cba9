
2512477859 14415 24 2 5873
