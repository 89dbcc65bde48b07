# Three days of random dropouts. In seconds.
7603 66963 93987 138946 163289 170926 180996 193959 194455 208455 220292 220597 241781 247057
