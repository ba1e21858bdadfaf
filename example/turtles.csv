turtle,tag,last_nested
Luna,KA2418,2026-07-14
Luna,KA2419,2024-06-30
Coral,KA3718,2025-08-02
Coral,WB0551,
Pebble,KA241B,2026-08-20
Drift,KA5018,
Marina,QQA-730,2023-07-09
Marina,QQA-731,2023-07-09
