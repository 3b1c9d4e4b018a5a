{
  "sizes": [
    {
      "diameter": 100,
      "friction": [[0, 0], [7.85, 0.214], [15.7, 0.735], [23.6, 1.52], [31.4, 2.56], [47.1, 5.37], [62.8, 9.12]],
      "bends": {
        "elbow": [[0, 0], [7.85, 0.18], [15.7, 0.72], [23.6, 1.62], [31.4, 2.88], [47.1, 6.48], [62.8, 11.5]],
        "takeoff": [[0, 0], [7.85, 0.54], [15.7, 2.16], [23.6, 4.86], [31.4, 8.64], [47.1, 19.4], [62.8, 34.6]],
        "outlet": [[0, 0], [7.85, 1.5], [15.7, 6], [23.6, 13.5], [31.4, 24], [47.1, 54], [62.8, 96]]
      },
      "damper": {
        "open": [[0, 0], [7.85, 0.18], [15.7, 0.72], [23.6, 1.62], [31.4, 2.88], [47.1, 6.48], [62.8, 11.5]],
        "1": [[0, 0], [7.85, 0.6], [15.7, 2.4], [23.6, 5.4], [31.4, 9.6], [47.1, 21.6], [62.8, 38.4]],
        "2": [[0, 0], [7.85, 1.32], [15.7, 5.28], [23.6, 11.9], [31.4, 21.1], [47.1, 47.5], [62.8, 84.5]],
        "3": [[0, 0], [7.85, 2.4], [15.7, 9.6], [23.6, 21.6], [31.4, 38.4], [47.1, 86.4], [62.8, 154]],
        "4": [[0, 0], [7.85, 4.2], [15.7, 16.8], [23.6, 37.8], [31.4, 67.2], [47.1, 151], [62.8, 269]],
        "5": [[0, 0], [7.85, 6.6], [15.7, 26.4], [23.6, 59.4], [31.4, 106], [47.1, 238], [62.8, 422]],
        "6": [[0, 0], [7.85, 10.2], [15.7, 40.8], [23.6, 91.8], [31.4, 163], [47.1, 367], [62.8, 653]],
        "7": [[0, 0], [7.85, 15.6], [15.7, 62.4], [23.6, 140], [31.4, 250], [47.1, 562], [62.8, 998]]
      }
    },
    {
      "diameter": 125,
      "friction": [[0, 0], [12.3, 0.162], [24.5, 0.556], [36.8, 1.15], [49.1, 1.94], [73.6, 4.06], [98.2, 6.9]],
      "bends": {
        "elbow": [[0, 0], [12.3, 0.18], [24.5, 0.72], [36.8, 1.62], [49.1, 2.88], [73.6, 6.48], [98.2, 11.5]],
        "takeoff": [[0, 0], [12.3, 0.54], [24.5, 2.16], [36.8, 4.86], [49.1, 8.64], [73.6, 19.4], [98.2, 34.6]],
        "outlet": [[0, 0], [12.3, 1.5], [24.5, 6], [36.8, 13.5], [49.1, 24], [73.6, 54], [98.2, 96]]
      },
      "damper": {
        "open": [[0, 0], [12.3, 0.18], [24.5, 0.72], [36.8, 1.62], [49.1, 2.88], [73.6, 6.48], [98.2, 11.5]],
        "1": [[0, 0], [12.3, 0.6], [24.5, 2.4], [36.8, 5.4], [49.1, 9.6], [73.6, 21.6], [98.2, 38.4]],
        "2": [[0, 0], [12.3, 1.32], [24.5, 5.28], [36.8, 11.9], [49.1, 21.1], [73.6, 47.5], [98.2, 84.5]],
        "3": [[0, 0], [12.3, 2.4], [24.5, 9.6], [36.8, 21.6], [49.1, 38.4], [73.6, 86.4], [98.2, 154]],
        "4": [[0, 0], [12.3, 4.2], [24.5, 16.8], [36.8, 37.8], [49.1, 67.2], [73.6, 151], [98.2, 269]],
        "5": [[0, 0], [12.3, 6.6], [24.5, 26.4], [36.8, 59.4], [49.1, 106], [73.6, 238], [98.2, 422]],
        "6": [[0, 0], [12.3, 10.2], [24.5, 40.8], [36.8, 91.8], [49.1, 163], [73.6, 367], [98.2, 653]],
        "7": [[0, 0], [12.3, 15.6], [24.5, 62.4], [36.8, 140], [49.1, 250], [73.6, 562], [98.2, 998]]
      }
    },
    {
      "diameter": 160,
      "friction": [[0, 0], [20.1, 0.119], [40.2, 0.408], [60.3, 0.845], [80.4, 1.42], [121, 2.98], [161, 5.07]],
      "bends": {
        "elbow": [[0, 0], [20.1, 0.18], [40.2, 0.72], [60.3, 1.62], [80.4, 2.88], [121, 6.48], [161, 11.5]],
        "takeoff": [[0, 0], [20.1, 0.54], [40.2, 2.16], [60.3, 4.86], [80.4, 8.64], [121, 19.4], [161, 34.6]],
        "outlet": [[0, 0], [20.1, 1.5], [40.2, 6], [60.3, 13.5], [80.4, 24], [121, 54], [161, 96]]
      },
      "damper": {
        "open": [[0, 0], [20.1, 0.18], [40.2, 0.72], [60.3, 1.62], [80.4, 2.88], [121, 6.48], [161, 11.5]],
        "1": [[0, 0], [20.1, 0.6], [40.2, 2.4], [60.3, 5.4], [80.4, 9.6], [121, 21.6], [161, 38.4]],
        "2": [[0, 0], [20.1, 1.32], [40.2, 5.28], [60.3, 11.9], [80.4, 21.1], [121, 47.5], [161, 84.5]],
        "3": [[0, 0], [20.1, 2.4], [40.2, 9.6], [60.3, 21.6], [80.4, 38.4], [121, 86.4], [161, 154]],
        "4": [[0, 0], [20.1, 4.2], [40.2, 16.8], [60.3, 37.8], [80.4, 67.2], [121, 151], [161, 269]],
        "5": [[0, 0], [20.1, 6.6], [40.2, 26.4], [60.3, 59.4], [80.4, 106], [121, 238], [161, 422]],
        "6": [[0, 0], [20.1, 10.2], [40.2, 40.8], [60.3, 91.8], [80.4, 163], [121, 367], [161, 653]],
        "7": [[0, 0], [20.1, 15.6], [40.2, 62.4], [60.3, 140], [80.4, 250], [121, 562], [161, 998]]
      }
    },
    {
      "diameter": 200,
      "friction": [[0, 0], [31.4, 0.0901], [62.8, 0.309], [94.2, 0.64], [126, 1.08], [188, 2.26], [251, 3.84]],
      "bends": {
        "elbow": [[0, 0], [31.4, 0.18], [62.8, 0.72], [94.2, 1.62], [126, 2.88], [188, 6.48], [251, 11.5]],
        "takeoff": [[0, 0], [31.4, 0.54], [62.8, 2.16], [94.2, 4.86], [126, 8.64], [188, 19.4], [251, 34.6]],
        "outlet": [[0, 0], [31.4, 1.5], [62.8, 6], [94.2, 13.5], [126, 24], [188, 54], [251, 96]]
      },
      "damper": {
        "open": [[0, 0], [31.4, 0.18], [62.8, 0.72], [94.2, 1.62], [126, 2.88], [188, 6.48], [251, 11.5]],
        "1": [[0, 0], [31.4, 0.6], [62.8, 2.4], [94.2, 5.4], [126, 9.6], [188, 21.6], [251, 38.4]],
        "2": [[0, 0], [31.4, 1.32], [62.8, 5.28], [94.2, 11.9], [126, 21.1], [188, 47.5], [251, 84.5]],
        "3": [[0, 0], [31.4, 2.4], [62.8, 9.6], [94.2, 21.6], [126, 38.4], [188, 86.4], [251, 154]],
        "4": [[0, 0], [31.4, 4.2], [62.8, 16.8], [94.2, 37.8], [126, 67.2], [188, 151], [251, 269]],
        "5": [[0, 0], [31.4, 6.6], [62.8, 26.4], [94.2, 59.4], [126, 106], [188, 238], [251, 422]],
        "6": [[0, 0], [31.4, 10.2], [62.8, 40.8], [94.2, 91.8], [126, 163], [188, 367], [251, 653]],
        "7": [[0, 0], [31.4, 15.6], [62.8, 62.4], [94.2, 140], [126, 250], [188, 562], [251, 998]]
      }
    },
    {
      "diameter": 250,
      "friction": [[0, 0], [49.1, 0.0681], [98.2, 0.234], [147, 0.484], [196, 0.814], [295, 1.71], [393, 2.9]],
      "bends": {
        "elbow": [[0, 0], [49.1, 0.18], [98.2, 0.72], [147, 1.62], [196, 2.88], [295, 6.48], [393, 11.5]],
        "takeoff": [[0, 0], [49.1, 0.54], [98.2, 2.16], [147, 4.86], [196, 8.64], [295, 19.4], [393, 34.6]],
        "outlet": [[0, 0], [49.1, 1.5], [98.2, 6], [147, 13.5], [196, 24], [295, 54], [393, 96]]
      },
      "damper": {
        "open": [[0, 0], [49.1, 0.18], [98.2, 0.72], [147, 1.62], [196, 2.88], [295, 6.48], [393, 11.5]],
        "1": [[0, 0], [49.1, 0.6], [98.2, 2.4], [147, 5.4], [196, 9.6], [295, 21.6], [393, 38.4]],
        "2": [[0, 0], [49.1, 1.32], [98.2, 5.28], [147, 11.9], [196, 21.1], [295, 47.5], [393, 84.5]],
        "3": [[0, 0], [49.1, 2.4], [98.2, 9.6], [147, 21.6], [196, 38.4], [295, 86.4], [393, 154]],
        "4": [[0, 0], [49.1, 4.2], [98.2, 16.8], [147, 37.8], [196, 67.2], [295, 151], [393, 269]],
        "5": [[0, 0], [49.1, 6.6], [98.2, 26.4], [147, 59.4], [196, 106], [295, 238], [393, 422]],
        "6": [[0, 0], [49.1, 10.2], [98.2, 40.8], [147, 91.8], [196, 163], [295, 367], [393, 653]],
        "7": [[0, 0], [49.1, 15.6], [98.2, 62.4], [147, 140], [196, 250], [295, 562], [393, 998]]
      }
    },
    {
      "diameter": 315,
      "friction": [[0, 0], [77.9, 0.051], [156, 0.175], [234, 0.362], [312, 0.61], [468, 1.28], [623, 2.17]],
      "bends": {
        "elbow": [[0, 0], [77.9, 0.18], [156, 0.72], [234, 1.62], [312, 2.88], [468, 6.48], [623, 11.5]],
        "takeoff": [[0, 0], [77.9, 0.54], [156, 2.16], [234, 4.86], [312, 8.64], [468, 19.4], [623, 34.6]],
        "outlet": [[0, 0], [77.9, 1.5], [156, 6], [234, 13.5], [312, 24], [468, 54], [623, 96]]
      },
      "damper": {
        "open": [[0, 0], [77.9, 0.18], [156, 0.72], [234, 1.62], [312, 2.88], [468, 6.48], [623, 11.5]],
        "1": [[0, 0], [77.9, 0.6], [156, 2.4], [234, 5.4], [312, 9.6], [468, 21.6], [623, 38.4]],
        "2": [[0, 0], [77.9, 1.32], [156, 5.28], [234, 11.9], [312, 21.1], [468, 47.5], [623, 84.5]],
        "3": [[0, 0], [77.9, 2.4], [156, 9.6], [234, 21.6], [312, 38.4], [468, 86.4], [623, 154]],
        "4": [[0, 0], [77.9, 4.2], [156, 16.8], [234, 37.8], [312, 67.2], [468, 151], [623, 269]],
        "5": [[0, 0], [77.9, 6.6], [156, 26.4], [234, 59.4], [312, 106], [468, 238], [623, 422]],
        "6": [[0, 0], [77.9, 10.2], [156, 40.8], [234, 91.8], [312, 163], [468, 367], [623, 653]],
        "7": [[0, 0], [77.9, 15.6], [156, 62.4], [234, 140], [312, 250], [468, 562], [623, 998]]
      }
    },
    {
      "diameter": 400,
      "friction": [[0, 0], [126, 0.0379], [251, 0.13], [377, 0.269], [503, 0.452], [754, 0.948], [1010, 1.61]],
      "bends": {
        "elbow": [[0, 0], [126, 0.18], [251, 0.72], [377, 1.62], [503, 2.88], [754, 6.48], [1010, 11.5]],
        "takeoff": [[0, 0], [126, 0.54], [251, 2.16], [377, 4.86], [503, 8.64], [754, 19.4], [1010, 34.6]],
        "outlet": [[0, 0], [126, 1.5], [251, 6], [377, 13.5], [503, 24], [754, 54], [1010, 96]]
      },
      "damper": {
        "open": [[0, 0], [126, 0.18], [251, 0.72], [377, 1.62], [503, 2.88], [754, 6.48], [1010, 11.5]],
        "1": [[0, 0], [126, 0.6], [251, 2.4], [377, 5.4], [503, 9.6], [754, 21.6], [1010, 38.4]],
        "2": [[0, 0], [126, 1.32], [251, 5.28], [377, 11.9], [503, 21.1], [754, 47.5], [1010, 84.5]],
        "3": [[0, 0], [126, 2.4], [251, 9.6], [377, 21.6], [503, 38.4], [754, 86.4], [1010, 154]],
        "4": [[0, 0], [126, 4.2], [251, 16.8], [377, 37.8], [503, 67.2], [754, 151], [1010, 269]],
        "5": [[0, 0], [126, 6.6], [251, 26.4], [377, 59.4], [503, 106], [754, 238], [1010, 422]],
        "6": [[0, 0], [126, 10.2], [251, 40.8], [377, 91.8], [503, 163], [754, 367], [1010, 653]],
        "7": [[0, 0], [126, 15.6], [251, 62.4], [377, 140], [503, 250], [754, 562], [1010, 998]]
      }
    },
    {
      "width": 250, "height": 100,
      "friction": [[0, 0], [25, 0.137], [50, 0.47], [75, 0.974], [100, 1.64], [150, 3.44], [200, 5.84]],
      "bends": {
        "elbow": [[0, 0], [25, 0.27], [50, 1.08], [75, 2.43], [100, 4.32], [150, 9.72], [200, 17.3]],
        "takeoff": [[0, 0], [25, 0.54], [50, 2.16], [75, 4.86], [100, 8.64], [150, 19.4], [200, 34.6]],
        "outlet": [[0, 0], [25, 1.5], [50, 6], [75, 13.5], [100, 24], [150, 54], [200, 96]]
      },
      "damper": {
        "open": [[0, 0], [25, 0.18], [50, 0.72], [75, 1.62], [100, 2.88], [150, 6.48], [200, 11.5]],
        "1": [[0, 0], [25, 0.6], [50, 2.4], [75, 5.4], [100, 9.6], [150, 21.6], [200, 38.4]],
        "2": [[0, 0], [25, 1.32], [50, 5.28], [75, 11.9], [100, 21.1], [150, 47.5], [200, 84.5]],
        "3": [[0, 0], [25, 2.4], [50, 9.6], [75, 21.6], [100, 38.4], [150, 86.4], [200, 154]],
        "4": [[0, 0], [25, 4.2], [50, 16.8], [75, 37.8], [100, 67.2], [150, 151], [200, 269]],
        "5": [[0, 0], [25, 6.6], [50, 26.4], [75, 59.4], [100, 106], [150, 238], [200, 422]],
        "6": [[0, 0], [25, 10.2], [50, 40.8], [75, 91.8], [100, 163], [150, 367], [200, 653]],
        "7": [[0, 0], [25, 15.6], [50, 62.4], [75, 140], [100, 250], [150, 562], [200, 998]]
      }
    },
    {
      "width": 300, "height": 150,
      "friction": [[0, 0], [45, 0.0901], [90, 0.309], [135, 0.64], [180, 1.08], [270, 2.26], [360, 3.84]],
      "bends": {
        "elbow": [[0, 0], [45, 0.27], [90, 1.08], [135, 2.43], [180, 4.32], [270, 9.72], [360, 17.3]],
        "takeoff": [[0, 0], [45, 0.54], [90, 2.16], [135, 4.86], [180, 8.64], [270, 19.4], [360, 34.6]],
        "outlet": [[0, 0], [45, 1.5], [90, 6], [135, 13.5], [180, 24], [270, 54], [360, 96]]
      },
      "damper": {
        "open": [[0, 0], [45, 0.18], [90, 0.72], [135, 1.62], [180, 2.88], [270, 6.48], [360, 11.5]],
        "1": [[0, 0], [45, 0.6], [90, 2.4], [135, 5.4], [180, 9.6], [270, 21.6], [360, 38.4]],
        "2": [[0, 0], [45, 1.32], [90, 5.28], [135, 11.9], [180, 21.1], [270, 47.5], [360, 84.5]],
        "3": [[0, 0], [45, 2.4], [90, 9.6], [135, 21.6], [180, 38.4], [270, 86.4], [360, 154]],
        "4": [[0, 0], [45, 4.2], [90, 16.8], [135, 37.8], [180, 67.2], [270, 151], [360, 269]],
        "5": [[0, 0], [45, 6.6], [90, 26.4], [135, 59.4], [180, 106], [270, 238], [360, 422]],
        "6": [[0, 0], [45, 10.2], [90, 40.8], [135, 91.8], [180, 163], [270, 367], [360, 653]],
        "7": [[0, 0], [45, 15.6], [90, 62.4], [135, 140], [180, 250], [270, 562], [360, 998]]
      }
    },
    {
      "width": 400, "height": 200,
      "friction": [[0, 0], [80, 0.0629], [160, 0.216], [240, 0.446], [320, 0.751], [480, 1.57], [640, 2.68]],
      "bends": {
        "elbow": [[0, 0], [80, 0.27], [160, 1.08], [240, 2.43], [320, 4.32], [480, 9.72], [640, 17.3]],
        "takeoff": [[0, 0], [80, 0.54], [160, 2.16], [240, 4.86], [320, 8.64], [480, 19.4], [640, 34.6]],
        "outlet": [[0, 0], [80, 1.5], [160, 6], [240, 13.5], [320, 24], [480, 54], [640, 96]]
      },
      "damper": {
        "open": [[0, 0], [80, 0.18], [160, 0.72], [240, 1.62], [320, 2.88], [480, 6.48], [640, 11.5]],
        "1": [[0, 0], [80, 0.6], [160, 2.4], [240, 5.4], [320, 9.6], [480, 21.6], [640, 38.4]],
        "2": [[0, 0], [80, 1.32], [160, 5.28], [240, 11.9], [320, 21.1], [480, 47.5], [640, 84.5]],
        "3": [[0, 0], [80, 2.4], [160, 9.6], [240, 21.6], [320, 38.4], [480, 86.4], [640, 154]],
        "4": [[0, 0], [80, 4.2], [160, 16.8], [240, 37.8], [320, 67.2], [480, 151], [640, 269]],
        "5": [[0, 0], [80, 6.6], [160, 26.4], [240, 59.4], [320, 106], [480, 238], [640, 422]],
        "6": [[0, 0], [80, 10.2], [160, 40.8], [240, 91.8], [320, 163], [480, 367], [640, 653]],
        "7": [[0, 0], [80, 15.6], [160, 62.4], [240, 140], [320, 250], [480, 562], [640, 998]]
      }
    },
    {
      "width": 600, "height": 200,
      "friction": [[0, 0], [120, 0.0543], [240, 0.186], [360, 0.385], [480, 0.648], [720, 1.36], [960, 2.31]],
      "bends": {
        "elbow": [[0, 0], [120, 0.27], [240, 1.08], [360, 2.43], [480, 4.32], [720, 9.72], [960, 17.3]],
        "takeoff": [[0, 0], [120, 0.54], [240, 2.16], [360, 4.86], [480, 8.64], [720, 19.4], [960, 34.6]],
        "outlet": [[0, 0], [120, 1.5], [240, 6], [360, 13.5], [480, 24], [720, 54], [960, 96]]
      },
      "damper": {
        "open": [[0, 0], [120, 0.18], [240, 0.72], [360, 1.62], [480, 2.88], [720, 6.48], [960, 11.5]],
        "1": [[0, 0], [120, 0.6], [240, 2.4], [360, 5.4], [480, 9.6], [720, 21.6], [960, 38.4]],
        "2": [[0, 0], [120, 1.32], [240, 5.28], [360, 11.9], [480, 21.1], [720, 47.5], [960, 84.5]],
        "3": [[0, 0], [120, 2.4], [240, 9.6], [360, 21.6], [480, 38.4], [720, 86.4], [960, 154]],
        "4": [[0, 0], [120, 4.2], [240, 16.8], [360, 37.8], [480, 67.2], [720, 151], [960, 269]],
        "5": [[0, 0], [120, 6.6], [240, 26.4], [360, 59.4], [480, 106], [720, 238], [960, 422]],
        "6": [[0, 0], [120, 10.2], [240, 40.8], [360, 91.8], [480, 163], [720, 367], [960, 653]],
        "7": [[0, 0], [120, 15.6], [240, 62.4], [360, 140], [480, 250], [720, 562], [960, 998]]
      }
    }
  ]
}
