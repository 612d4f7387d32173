# Made-up rules, for trying the command.
members: DE, FR, PT, CA

8712: shift 4 and foreign <= 45%  # bicycles
8714: shift 4 or foreign <= 50%   # their parts
