# signal      source       bit  type      target       bit  type  scale  offset  options
road_speed    drive:0x101  0    u16   ->  body:0x20    0    u8    1/100  0       na=255 valid=0..0xfaff timeout=100  # 0.01 km/h to km/h
coolant       drive:0x101  16   u12   ->  body:0x20    8    i8    1/10   -40     na=-128 timeout=500                 # 0.1 °C above -40 to °C
cruise_speed  body:0x31    0    u8    ->  drive:0x200  60   u16   100    0       limit=3000..18000                   # km/h to 0.01 km/h
