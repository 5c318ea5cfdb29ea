Name,Joined,Invited by,Founder
Miriam,2023-09-12,,yes
Theo,2023-09-19,Miriam,
Priya,2023-09-19,Miriam,
Marcus,2023-10-03,Miriam,
Dot,2023-10-24,Miriam,
Lena,2023-11-07,Theo,
Sam,2023-11-21,Priya; Marcus,
Kofi,2023-12-05,Miriam,
Ines,2024-01-09,Dot,
Omar,2024-01-23,Marcus; Lena,
June,2024-02-06,Priya,
Ravi,2024-02-27,Ines,
Bea,2024-03-12,Lena,
Hugo,2024-03-26,Marcus; Kofi,
Abena,2024-04-16,Kofi,
Noor,2024-05-07,Ines,
Felix,2024-05-21,Marcus,
Yuki,2024-06-11,June,
Wen,2024-09-03,Miriam,
Carla,2024-09-10,Ravi,
Otis,2024-09-24,Theo; Marcus,
Pia,2024-10-08,Marcus; June,
Eli,2024-10-22,Bea,
Tomás,2024-11-05,Ravi; Noor,
Greta,2024-11-19,Wen,
Kwame,2024-12-03,Abena,
Ada,2025-01-14,Yuki; Ben,
Ben,2025-01-14,Ada,
Rosa,2025-02-04,Marcus; Otis,
Idris,2025-02-18,Noor,
Walt,2025-03-04,,
Mei,2025-03-18,Wen,
Nell,2025-04-01,Bea; Zara,
Jonas,2025-04-22,Hugo,
Suki,2025-05-06,Tomás,
Levi,2025-05-27,Marcus; Greta,
Esme,2025-06-10,Abena,
Arlo,2025-09-09,Sam,
Faye,2025-09-23,Carla,
Zara,2025-10-07,Marcus; Esme,
Gus,2025-10-21,Walt,
Olga,2025-11-04,Greta,
Dev,2025-11-18,Tomás,
Cleo,2025-12-02,Otis,
Hana,2026-01-13,Kwame; Esme,
Ivo,2026-01-27,Lucy,
Maya,2026-02-10,Suki,
Remy,2026-03-03,Pia,
Tess,2026-03-24,Mei; Olga,
Lucy,2026-04-14,June,
Joel,2026-05-05,Idris,
Vera,2026-06-02,Eli; Cleo,
Nico,2026-09-08,Kwame,
Alba,2026-09-29,Faye,
Quinn,2026-10-20,Arlo,
Sol,2026-11-10,Tess,
Milo,2026-12-01,Jonas; Rosa,
