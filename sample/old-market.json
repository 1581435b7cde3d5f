{
  "corners": ["Station", "Clock Tower", "School Gate", "Fish Market", "Campus Steps", "Park"],
  "residents": [
    {"name": "Gus Diaz", "need": "data", "curiosity": 15, "patience": 2, "route": [{"corner": "Station", "at": "07:23"}, {"corner": "Station", "at": "17:39"}]},
    {"name": "Femi Abara", "need": "family", "curiosity": 25, "patience": 1, "route": [{"corner": "Station", "at": "07:51"}, {"corner": "Station", "at": "17:49"}]},
    {"name": "Tess Eze", "need": "calls", "curiosity": 20, "patience": 3, "route": [{"corner": "Station", "at": "08:18"}, {"corner": "Clock Tower", "at": "11:57"}, {"corner": "Station", "at": "17:32"}]},
    {"name": "Quinn Eze", "need": "calls", "curiosity": 20, "patience": 3, "route": [{"corner": "Station", "at": "08:18"}, {"corner": "Station", "at": "17:26"}]},
    {"name": "Pia Diaz", "need": "calls", "curiosity": 15, "patience": 1, "route": [{"corner": "Station", "at": "08:08"}, {"corner": "Clock Tower", "at": "12:35"}, {"corner": "Station", "at": "17:53"}]},
    {"name": "Quinn Brook", "need": "calls", "curiosity": 25, "patience": 2, "route": [{"corner": "Station", "at": "07:44"}, {"corner": "Station", "at": "17:06"}]},
    {"name": "Elif Brook", "need": "calls", "curiosity": 20, "patience": 0, "route": [{"corner": "Station", "at": "07:33"}, {"corner": "Station", "at": "18:13"}]},
    {"name": "Sami Diaz", "need": "family", "curiosity": 30, "patience": 0, "route": [{"corner": "Station", "at": "08:05"}, {"corner": "Station", "at": "17:56"}]},
    {"name": "Quinn Costa", "need": "calls", "curiosity": 15, "patience": 0, "route": [{"corner": "Station", "at": "07:23"}, {"corner": "Station", "at": "18:01"}]},
    {"name": "Ada Brook", "need": "data", "curiosity": 15, "patience": 1, "route": [{"corner": "Station", "at": "07:34"}, {"corner": "Clock Tower", "at": "12:58"}, {"corner": "Station", "at": "17:17"}]},
    {"name": "Elif Costa", "need": "family", "curiosity": 15, "patience": 0, "route": [{"corner": "Station", "at": "07:34"}, {"corner": "Clock Tower", "at": "12:22"}, {"corner": "Station", "at": "17:49"}]},
    {"name": "Ada Abara", "need": "calls", "curiosity": 15, "patience": 2, "route": [{"corner": "Station", "at": "08:14"}, {"corner": "Station", "at": "18:06"}]},
    {"name": "Mo Brook", "need": "calls", "curiosity": 20, "patience": 0, "route": [{"corner": "Station", "at": "08:16"}, {"corner": "Station", "at": "18:11"}]},
    {"name": "Omar Diaz", "need": "calls", "curiosity": 25, "patience": 1, "route": [{"corner": "Station", "at": "07:53"}, {"corner": "Clock Tower", "at": "12:01"}, {"corner": "Station", "at": "17:38"}]},
    {"name": "Elif Eze", "need": "calls", "curiosity": 20, "patience": 3, "route": [{"corner": "Station", "at": "07:57"}, {"corner": "Clock Tower", "at": "12:18"}, {"corner": "Station", "at": "18:23"}]},
    {"name": "Jun Eze", "need": "data", "curiosity": 15, "patience": 2, "route": [{"corner": "Station", "at": "07:40"}, {"corner": "Station", "at": "18:08"}]},
    {"name": "Femi Brook", "need": "family", "curiosity": 25, "patience": 2, "route": [{"corner": "Station", "at": "07:48"}, {"corner": "Clock Tower", "at": "12:14"}, {"corner": "Station", "at": "18:22"}]},
    {"name": "Ivo Eze", "need": "calls", "curiosity": 20, "patience": 3, "route": [{"corner": "Station", "at": "07:43"}, {"corner": "Station", "at": "17:34"}]},
    {"name": "Pia Brook", "need": "data", "curiosity": 30, "patience": 1, "route": [{"corner": "Station", "at": "08:16"}, {"corner": "Clock Tower", "at": "12:34"}, {"corner": "Station", "at": "17:15"}]},
    {"name": "Pia Eze", "need": "family", "curiosity": 30, "patience": 3, "route": [{"corner": "Station", "at": "07:37"}, {"corner": "Station", "at": "17:47"}]},
    {"name": "Jun Costa", "need": "family", "curiosity": 20, "patience": 3, "route": [{"corner": "Station", "at": "07:35"}, {"corner": "Station", "at": "17:21"}]},
    {"name": "Ada Costa", "need": "data", "curiosity": 15, "patience": 1, "route": [{"corner": "Station", "at": "07:34"}, {"corner": "Station", "at": "18:15"}]},
    {"name": "Kofi Brook", "need": "calls", "curiosity": 20, "patience": 2, "route": [{"corner": "Station", "at": "07:39"}, {"corner": "Station", "at": "17:08"}]},
    {"name": "Hana Diaz", "need": "calls", "curiosity": 30, "patience": 3, "route": [{"corner": "Station", "at": "08:24"}, {"corner": "Station", "at": "17:21"}]},
    {"name": "Cara Eze", "need": "data", "curiosity": 30, "patience": 1, "route": [{"corner": "Station", "at": "07:31"}, {"corner": "Clock Tower", "at": "12:58"}, {"corner": "Station", "at": "17:24"}]},
    {"name": "Jun Diaz", "need": "data", "curiosity": 15, "patience": 2, "route": [{"corner": "Station", "at": "07:34"}, {"corner": "Station", "at": "17:23"}]},
    {"name": "Cara Abara", "need": "data", "curiosity": 15, "patience": 1, "route": [{"corner": "Station", "at": "08:22"}, {"corner": "Clock Tower", "at": "13:01"}, {"corner": "Station", "at": "18:06"}]},
    {"name": "Gus Costa", "need": "data", "curiosity": 15, "patience": 3, "route": [{"corner": "Station", "at": "07:50"}, {"corner": "Clock Tower", "at": "11:55"}, {"corner": "Station", "at": "17:17"}]},
    {"name": "Dev Brook", "need": "calls", "curiosity": 30, "patience": 3, "route": [{"corner": "Station", "at": "08:19"}, {"corner": "Station", "at": "18:10"}]},
    {"name": "Sami Eze", "need": "calls", "curiosity": 30, "patience": 1, "route": [{"corner": "Station", "at": "07:46"}, {"corner": "Clock Tower", "at": "12:56"}, {"corner": "Station", "at": "17:38"}]},
    {"name": "Nia Abara", "need": "calls", "curiosity": 30, "patience": 0, "route": [{"corner": "Station", "at": "07:30"}, {"corner": "Station", "at": "18:01"}]},
    {"name": "Nia Eze", "need": "calls", "curiosity": 20, "patience": 2, "route": [{"corner": "Station", "at": "07:53"}, {"corner": "Clock Tower", "at": "12:05"}, {"corner": "Station", "at": "17:24"}]},
    {"name": "Ivo Costa", "need": "family", "curiosity": 20, "patience": 1, "route": [{"corner": "Station", "at": "08:14"}, {"corner": "Station", "at": "17:17"}]},
    {"name": "Lena Eze", "need": "calls", "curiosity": 25, "patience": 2, "route": [{"corner": "Station", "at": "08:10"}, {"corner": "Station", "at": "17:56"}]},
    {"name": "Rosa Diaz", "need": "family", "curiosity": 40, "patience": 3, "route": [{"corner": "School Gate", "at": "08:33"}, {"corner": "School Gate", "at": "14:51"}]},
    {"name": "Tess Diaz", "need": "family", "curiosity": 25, "patience": 6, "route": [{"corner": "School Gate", "at": "08:26"}, {"corner": "Fish Market", "at": "10:04"}, {"corner": "School Gate", "at": "15:08"}]},
    {"name": "Nia Brook", "need": "family", "curiosity": 35, "patience": 5, "route": [{"corner": "School Gate", "at": "08:18"}, {"corner": "Fish Market", "at": "09:19"}, {"corner": "School Gate", "at": "14:52"}]},
    {"name": "Sami Brook", "need": "family", "curiosity": 45, "patience": 10, "route": [{"corner": "School Gate", "at": "08:36"}, {"corner": "School Gate", "at": "15:15"}]},
    {"name": "Lena Costa", "need": "family", "curiosity": 40, "patience": 4, "route": [{"corner": "School Gate", "at": "08:12"}, {"corner": "Fish Market", "at": "09:20"}, {"corner": "School Gate", "at": "14:53"}]},
    {"name": "Femi Eze", "need": "family", "curiosity": 25, "patience": 7, "route": [{"corner": "School Gate", "at": "08:30"}, {"corner": "School Gate", "at": "15:06"}]},
    {"name": "Elif Abara", "need": "family", "curiosity": 45, "patience": 5, "route": [{"corner": "School Gate", "at": "08:10"}, {"corner": "School Gate", "at": "15:25"}]},
    {"name": "Rosa Costa", "need": "family", "curiosity": 25, "patience": 5, "route": [{"corner": "School Gate", "at": "08:32"}, {"corner": "Fish Market", "at": "09:15"}, {"corner": "School Gate", "at": "14:57"}]},
    {"name": "Gus Eze", "need": "family", "curiosity": 40, "patience": 5, "route": [{"corner": "School Gate", "at": "08:30"}, {"corner": "Fish Market", "at": "09:24"}, {"corner": "School Gate", "at": "15:23"}]},
    {"name": "Mo Abara", "need": "family", "curiosity": 45, "patience": 6, "route": [{"corner": "School Gate", "at": "08:35"}, {"corner": "School Gate", "at": "15:06"}]},
    {"name": "Gus Brook", "need": "calls", "curiosity": 40, "patience": 10, "route": [{"corner": "School Gate", "at": "08:17"}, {"corner": "Fish Market", "at": "09:42"}, {"corner": "School Gate", "at": "14:56"}]},
    {"name": "Cara Diaz", "need": "family", "curiosity": 30, "patience": 5, "route": [{"corner": "School Gate", "at": "08:26"}, {"corner": "Fish Market", "at": "09:24"}, {"corner": "School Gate", "at": "15:03"}]},
    {"name": "Mo Diaz", "need": "calls", "curiosity": 35, "patience": 9, "route": [{"corner": "School Gate", "at": "08:11"}, {"corner": "School Gate", "at": "14:50"}]},
    {"name": "Ada Diaz", "need": "calls", "curiosity": 35, "patience": 6, "route": [{"corner": "School Gate", "at": "08:12"}, {"corner": "Fish Market", "at": "10:10"}, {"corner": "School Gate", "at": "15:14"}]},
    {"name": "Lena Brook", "need": "family", "curiosity": 25, "patience": 7, "route": [{"corner": "School Gate", "at": "08:11"}, {"corner": "School Gate", "at": "15:01"}]},
    {"name": "Rosa Brook", "need": "family", "curiosity": 30, "patience": 8, "route": [{"corner": "School Gate", "at": "08:27"}, {"corner": "School Gate", "at": "15:05"}]},
    {"name": "Jun Abara", "need": "family", "curiosity": 30, "patience": 6, "route": [{"corner": "School Gate", "at": "08:20"}, {"corner": "School Gate", "at": "14:55"}]},
    {"name": "Mo Costa", "need": "family", "curiosity": 25, "patience": 9, "route": [{"corner": "School Gate", "at": "08:12"}, {"corner": "School Gate", "at": "14:55"}]},
    {"name": "Lena Diaz", "need": "family", "curiosity": 30, "patience": 9, "route": [{"corner": "School Gate", "at": "08:19"}, {"corner": "School Gate", "at": "15:04"}]},
    {"name": "Elif Diaz", "need": "calls", "curiosity": 30, "patience": 3, "route": [{"corner": "School Gate", "at": "08:25"}, {"corner": "Fish Market", "at": "09:04"}, {"corner": "School Gate", "at": "15:08"}]},
    {"name": "Sami Costa", "need": "family", "curiosity": 45, "patience": 3, "route": [{"corner": "School Gate", "at": "08:30"}, {"corner": "School Gate", "at": "15:22"}]},
    {"name": "Ivo Abara", "need": "family", "curiosity": 30, "patience": 8, "route": [{"corner": "School Gate", "at": "08:35"}, {"corner": "School Gate", "at": "15:04"}]},
    {"name": "Hana Brook", "need": "family", "curiosity": 45, "patience": 6, "route": [{"corner": "School Gate", "at": "08:36"}, {"corner": "School Gate", "at": "15:25"}]},
    {"name": "Nia Costa", "need": "family", "curiosity": 45, "patience": 4, "route": [{"corner": "School Gate", "at": "08:10"}, {"corner": "Fish Market", "at": "09:43"}, {"corner": "School Gate", "at": "14:54"}]},
    {"name": "Omar Brook", "need": "data", "curiosity": 35, "patience": 8, "route": [{"corner": "Campus Steps", "at": "09:18"}, {"corner": "Clock Tower", "at": "13:10"}, {"corner": "Campus Steps", "at": "15:54"}]},
    {"name": "Quinn Abara", "need": "data", "curiosity": 45, "patience": 15, "route": [{"corner": "Campus Steps", "at": "10:33"}, {"corner": "Clock Tower", "at": "13:08"}, {"corner": "Campus Steps", "at": "16:56"}]},
    {"name": "Ivo Diaz", "need": "data", "curiosity": 40, "patience": 9, "route": [{"corner": "Campus Steps", "at": "10:28"}, {"corner": "Campus Steps", "at": "15:40"}]},
    {"name": "Kofi Costa", "need": "data", "curiosity": 45, "patience": 9, "route": [{"corner": "Campus Steps", "at": "10:38"}, {"corner": "Campus Steps", "at": "15:24"}]},
    {"name": "Hana Abara", "need": "data", "curiosity": 40, "patience": 12, "route": [{"corner": "Campus Steps", "at": "10:38"}, {"corner": "Campus Steps", "at": "16:55"}]},
    {"name": "Hana Eze", "need": "data", "curiosity": 45, "patience": 5, "route": [{"corner": "Campus Steps", "at": "10:48"}, {"corner": "Campus Steps", "at": "17:10"}]},
    {"name": "Pia Abara", "need": "data", "curiosity": 35, "patience": 8, "route": [{"corner": "Campus Steps", "at": "09:19"}, {"corner": "Clock Tower", "at": "13:14"}, {"corner": "Campus Steps", "at": "16:45"}]},
    {"name": "Dev Diaz", "need": "data", "curiosity": 35, "patience": 14, "route": [{"corner": "Campus Steps", "at": "09:21"}, {"corner": "Campus Steps", "at": "17:04"}]},
    {"name": "Tess Brook", "need": "data", "curiosity": 45, "patience": 5, "route": [{"corner": "Campus Steps", "at": "09:45"}, {"corner": "Campus Steps", "at": "16:23"}]},
    {"name": "Hana Costa", "need": "data", "curiosity": 45, "patience": 10, "route": [{"corner": "Campus Steps", "at": "10:12"}, {"corner": "Campus Steps", "at": "16:33"}]},
    {"name": "Dev Costa", "need": "data", "curiosity": 45, "patience": 6, "route": [{"corner": "Campus Steps", "at": "09:25"}, {"corner": "Campus Steps", "at": "14:50"}]},
    {"name": "Ben Abara", "need": "data", "curiosity": 45, "patience": 14, "route": [{"corner": "Campus Steps", "at": "09:11"}, {"corner": "Campus Steps", "at": "15:54"}]},
    {"name": "Sami Abara", "need": "data", "curiosity": 30, "patience": 5, "route": [{"corner": "Campus Steps", "at": "11:08"}, {"corner": "Clock Tower", "at": "13:04"}, {"corner": "Campus Steps", "at": "16:00"}]},
    {"name": "Tess Abara", "need": "data", "curiosity": 50, "patience": 10, "route": [{"corner": "Campus Steps", "at": "10:31"}, {"corner": "Clock Tower", "at": "12:29"}, {"corner": "Campus Steps", "at": "15:53"}]},
    {"name": "Tess Costa", "need": "calls", "curiosity": 45, "patience": 13, "route": [{"corner": "Campus Steps", "at": "10:50"}, {"corner": "Clock Tower", "at": "13:04"}, {"corner": "Campus Steps", "at": "14:57"}]},
    {"name": "Pia Costa", "need": "data", "curiosity": 45, "patience": 14, "route": [{"corner": "Campus Steps", "at": "10:42"}, {"corner": "Clock Tower", "at": "12:20"}, {"corner": "Campus Steps", "at": "15:02"}]},
    {"name": "Femi Diaz", "need": "data", "curiosity": 35, "patience": 7, "route": [{"corner": "Campus Steps", "at": "11:01"}, {"corner": "Campus Steps", "at": "16:54"}]},
    {"name": "Dev Abara", "need": "calls", "curiosity": 55, "patience": 9, "route": [{"corner": "Campus Steps", "at": "09:53"}, {"corner": "Campus Steps", "at": "16:06"}]},
    {"name": "Omar Costa", "need": "data", "curiosity": 30, "patience": 7, "route": [{"corner": "Campus Steps", "at": "09:40"}, {"corner": "Clock Tower", "at": "12:48"}, {"corner": "Campus Steps", "at": "16:53"}]},
    {"name": "Rosa Eze", "need": "data", "curiosity": 50, "patience": 8, "route": [{"corner": "Campus Steps", "at": "09:19"}, {"corner": "Clock Tower", "at": "12:36"}, {"corner": "Campus Steps", "at": "16:58"}]},
    {"name": "Kofi Eze", "need": "data", "curiosity": 35, "patience": 6, "route": [{"corner": "Campus Steps", "at": "10:47"}, {"corner": "Campus Steps", "at": "16:39"}]},
    {"name": "Omar Abara", "need": "data", "curiosity": 50, "patience": 8, "route": [{"corner": "Campus Steps", "at": "10:21"}, {"corner": "Campus Steps", "at": "16:11"}]},
    {"name": "Rosa Abara", "need": "data", "curiosity": 35, "patience": 11, "route": [{"corner": "Campus Steps", "at": "11:01"}, {"corner": "Campus Steps", "at": "16:28"}]},
    {"name": "Gus Abara", "need": "data", "curiosity": 35, "patience": 15, "route": [{"corner": "Campus Steps", "at": "10:46"}, {"corner": "Campus Steps", "at": "16:57"}]},
    {"name": "Ben Diaz", "need": "calls", "curiosity": 35, "patience": 22, "route": [{"corner": "Fish Market", "at": "09:45"}, {"corner": "Park", "at": "13:23"}]},
    {"name": "Kofi Diaz", "need": "calls", "curiosity": 35, "patience": 11, "route": [{"corner": "Fish Market", "at": "10:40"}, {"corner": "Park", "at": "14:19"}]},
    {"name": "Lena Abara", "need": "calls", "curiosity": 45, "patience": 24, "route": [{"corner": "Fish Market", "at": "10:55"}, {"corner": "Park", "at": "13:00"}]},
    {"name": "Cara Brook", "need": "calls", "curiosity": 35, "patience": 13, "route": [{"corner": "Fish Market", "at": "09:17"}, {"corner": "Park", "at": "13:57"}]},
    {"name": "Ada Eze", "need": "calls", "curiosity": 35, "patience": 11, "route": [{"corner": "Fish Market", "at": "09:00"}, {"corner": "Park", "at": "13:00"}]},
    {"name": "Femi Costa", "need": "family", "curiosity": 45, "patience": 13, "route": [{"corner": "Fish Market", "at": "09:54"}, {"corner": "Park", "at": "15:15"}]},
    {"name": "Mo Eze", "need": "calls", "curiosity": 35, "patience": 22, "route": [{"corner": "Fish Market", "at": "10:06"}, {"corner": "Park", "at": "15:14"}]},
    {"name": "Ben Costa", "need": "calls", "curiosity": 40, "patience": 24, "route": [{"corner": "Fish Market", "at": "08:50"}, {"corner": "Park", "at": "13:02"}]},
    {"name": "Omar Eze", "need": "calls", "curiosity": 35, "patience": 17, "route": [{"corner": "Fish Market", "at": "09:52"}, {"corner": "Park", "at": "15:01"}]},
    {"name": "Jun Brook", "need": "calls", "curiosity": 35, "patience": 25, "route": [{"corner": "Fish Market", "at": "10:08"}, {"corner": "Park", "at": "13:14"}]},
    {"name": "Cara Costa", "need": "family", "curiosity": 45, "patience": 21, "route": [{"corner": "Fish Market", "at": "09:55"}, {"corner": "Park", "at": "13:58"}]},
    {"name": "Nia Diaz", "need": "family", "curiosity": 45, "patience": 21, "route": [{"corner": "Fish Market", "at": "08:58"}, {"corner": "Park", "at": "14:26"}]},
    {"name": "Ben Eze", "need": "family", "curiosity": 60, "patience": 12, "route": [{"corner": "Fish Market", "at": "08:51"}, {"corner": "Park", "at": "14:14"}]},
    {"name": "Ben Brook", "need": "calls", "curiosity": 35, "patience": 24, "route": [{"corner": "Fish Market", "at": "09:41"}, {"corner": "Park", "at": "14:19"}]},
    {"name": "Quinn Diaz", "need": "calls", "curiosity": 45, "patience": 15, "route": [{"corner": "Fish Market", "at": "10:05"}, {"corner": "Park", "at": "13:27"}]},
    {"name": "Kofi Abara", "need": "calls", "curiosity": 35, "patience": 22, "route": [{"corner": "Fish Market", "at": "10:36"}, {"corner": "Park", "at": "13:14"}]},
    {"name": "Dev Eze", "need": "calls", "curiosity": 45, "patience": 11, "route": [{"corner": "Fish Market", "at": "08:56"}, {"corner": "Park", "at": "15:32"}]},
    {"name": "Ivo Brook", "need": "family", "curiosity": 40, "patience": 13, "route": [{"corner": "Fish Market", "at": "10:30"}, {"corner": "Park", "at": "14:55"}]}
  ],
  "friendships": [
    ["Gus Diaz", "Quinn Brook"], ["Gus Diaz", "Quinn Costa"], ["Gus Diaz", "Omar Diaz"],
    ["Gus Diaz", "Ivo Eze"], ["Gus Diaz", "Cara Eze"], ["Gus Diaz", "Dev Brook"],
    ["Femi Abara", "Sami Diaz"], ["Tess Eze", "Jun Diaz"], ["Quinn Eze", "Ivo Eze"],
    ["Pia Diaz", "Ada Brook"], ["Pia Diaz", "Quinn Abara"], ["Quinn Brook", "Femi Brook"],
    ["Quinn Brook", "Pia Eze"], ["Quinn Brook", "Lena Eze"], ["Elif Brook", "Sami Eze"],
    ["Sami Diaz", "Mo Brook"], ["Quinn Costa", "Nia Eze"], ["Ada Brook", "Cara Eze"],
    ["Elif Costa", "Nia Eze"], ["Elif Costa", "Ivo Costa"], ["Elif Costa", "Tess Diaz"],
    ["Elif Costa", "Gus Brook"], ["Ada Abara", "Femi Brook"], ["Mo Brook", "Cara Abara"],
    ["Mo Brook", "Lena Eze"], ["Omar Diaz", "Nia Abara"], ["Omar Diaz", "Ivo Costa"],
    ["Jun Eze", "Nia Abara"], ["Jun Eze", "Elif Diaz"], ["Femi Brook", "Kofi Brook"],
    ["Pia Brook", "Nia Abara"], ["Jun Costa", "Kofi Brook"], ["Jun Costa", "Gus Costa"],
    ["Ada Costa", "Gus Costa"], ["Ada Costa", "Hana Brook"], ["Hana Diaz", "Ivo Costa"],
    ["Hana Diaz", "Kofi Diaz"], ["Cara Eze", "Gus Eze"], ["Jun Diaz", "Lena Eze"],
    ["Cara Abara", "Sami Eze"], ["Cara Abara", "Lena Brook"], ["Dev Brook", "Ivo Costa"],
    ["Rosa Diaz", "Lena Costa"], ["Rosa Diaz", "Gus Brook"], ["Rosa Diaz", "Mo Diaz"],
    ["Rosa Diaz", "Rosa Brook"], ["Rosa Diaz", "Jun Abara"], ["Rosa Diaz", "Mo Costa"],
    ["Tess Diaz", "Nia Brook"], ["Tess Diaz", "Sami Brook"], ["Tess Diaz", "Elif Abara"],
    ["Tess Diaz", "Mo Diaz"], ["Nia Brook", "Ada Diaz"], ["Nia Brook", "Ivo Abara"],
    ["Sami Brook", "Femi Eze"], ["Sami Brook", "Gus Brook"], ["Sami Brook", "Ivo Abara"],
    ["Sami Brook", "Hana Brook"], ["Lena Costa", "Gus Eze"], ["Femi Eze", "Mo Diaz"],
    ["Femi Eze", "Lena Brook"], ["Femi Eze", "Rosa Brook"], ["Femi Eze", "Cara Brook"],
    ["Elif Abara", "Rosa Costa"], ["Elif Abara", "Jun Abara"], ["Rosa Costa", "Mo Abara"],
    ["Gus Eze", "Cara Diaz"], ["Gus Eze", "Ada Diaz"], ["Gus Eze", "Hana Brook"],
    ["Mo Abara", "Ada Diaz"], ["Mo Abara", "Rosa Brook"], ["Mo Abara", "Jun Abara"],
    ["Mo Abara", "Mo Costa"], ["Gus Brook", "Mo Diaz"], ["Gus Brook", "Lena Brook"],
    ["Gus Brook", "Mo Costa"], ["Gus Brook", "Lena Diaz"], ["Cara Diaz", "Mo Diaz"],
    ["Cara Diaz", "Lena Brook"], ["Cara Diaz", "Dev Eze"], ["Mo Diaz", "Ivo Abara"],
    ["Ada Diaz", "Hana Brook"], ["Lena Brook", "Cara Costa"], ["Rosa Brook", "Hana Brook"],
    ["Jun Abara", "Elif Diaz"], ["Jun Abara", "Nia Costa"], ["Lena Diaz", "Sami Costa"],
    ["Lena Diaz", "Nia Costa"], ["Elif Diaz", "Hana Brook"], ["Sami Costa", "Ivo Abara"],
    ["Ivo Abara", "Nia Costa"], ["Omar Brook", "Dev Diaz"], ["Omar Brook", "Tess Brook"],
    ["Omar Brook", "Omar Abara"], ["Omar Brook", "Gus Abara"], ["Quinn Abara", "Hana Costa"],
    ["Ivo Diaz", "Pia Abara"], ["Ivo Diaz", "Ben Abara"], ["Ivo Diaz", "Kofi Eze"],
    ["Ivo Diaz", "Gus Abara"], ["Kofi Costa", "Omar Abara"], ["Hana Abara", "Tess Costa"],
    ["Hana Abara", "Pia Costa"], ["Hana Eze", "Tess Brook"], ["Hana Eze", "Hana Costa"],
    ["Hana Eze", "Tess Costa"], ["Hana Eze", "Omar Costa"], ["Hana Eze", "Kofi Eze"],
    ["Pia Abara", "Dev Costa"], ["Pia Abara", "Tess Abara"], ["Pia Abara", "Tess Costa"],
    ["Pia Abara", "Omar Costa"], ["Dev Diaz", "Femi Diaz"], ["Dev Diaz", "Kofi Eze"],
    ["Tess Brook", "Rosa Abara"], ["Hana Costa", "Dev Costa"], ["Hana Costa", "Sami Abara"],
    ["Hana Costa", "Ben Brook"], ["Dev Costa", "Rosa Eze"], ["Dev Costa", "Kofi Eze"],
    ["Dev Costa", "Rosa Abara"], ["Ben Abara", "Tess Abara"], ["Sami Abara", "Dev Abara"],
    ["Sami Abara", "Omar Abara"], ["Tess Abara", "Femi Diaz"], ["Tess Abara", "Kofi Abara"],
    ["Tess Costa", "Dev Abara"], ["Tess Costa", "Rosa Eze"], ["Pia Costa", "Femi Diaz"],
    ["Pia Costa", "Kofi Eze"], ["Femi Diaz", "Gus Abara"], ["Dev Abara", "Kofi Eze"],
    ["Omar Costa", "Kofi Eze"], ["Omar Abara", "Gus Abara"], ["Ben Diaz", "Omar Eze"],
    ["Ben Diaz", "Ben Eze"], ["Ben Diaz", "Quinn Diaz"], ["Kofi Diaz", "Ben Brook"],
    ["Kofi Diaz", "Kofi Abara"], ["Kofi Diaz", "Dev Eze"], ["Lena Abara", "Cara Brook"],
    ["Lena Abara", "Femi Costa"], ["Lena Abara", "Ben Costa"], ["Lena Abara", "Jun Brook"],
    ["Lena Abara", "Quinn Diaz"], ["Lena Abara", "Ivo Brook"], ["Cara Brook", "Femi Costa"],
    ["Cara Brook", "Quinn Diaz"], ["Ada Eze", "Jun Brook"], ["Femi Costa", "Dev Eze"],
    ["Femi Costa", "Ivo Brook"], ["Mo Eze", "Ben Costa"], ["Mo Eze", "Omar Eze"],
    ["Mo Eze", "Nia Diaz"], ["Mo Eze", "Ben Eze"], ["Mo Eze", "Kofi Abara"],
    ["Ben Costa", "Omar Eze"], ["Ben Costa", "Cara Costa"], ["Ben Costa", "Ben Brook"],
    ["Ben Costa", "Quinn Diaz"], ["Omar Eze", "Ben Brook"], ["Jun Brook", "Ben Brook"],
    ["Cara Costa", "Kofi Abara"], ["Nia Diaz", "Ben Eze"], ["Ben Eze", "Kofi Abara"],
    ["Quinn Diaz", "Kofi Abara"]
  ]
}
