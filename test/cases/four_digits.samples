4.327e-01
9.819e-01
7.118e-02
2.644e-01
7.781e-01
6.907e-01
8.545e-01
4.974e-01
1.000e+00
1.056e-04
4.222e-04
1.688e-03
6.742e-03
2.678e-02
1.043e-01
3.736e-01
9.361e-01
2.393e-01
7.282e-01
7.917e-01
6.597e-01
8.980e-01
3.664e-01
9.286e-01
2.652e-01
7.794e-01
6.876e-01
8.592e-01
4.840e-01
9.990e-01
4.105e-03
1.635e-02
6.434e-02
2.408e-01
7.312e-01
7.861e-01
6.726e-01
8.809e-01
4.198e-01
9.743e-01
1.003e-01
3.610e-01
9.228e-01
2.851e-01
8.153e-01
6.024e-01
9.580e-01
1.609e-01
5.399e-01
9.936e-01
2.533e-02
9.877e-02
3.561e-01
9.171e-01
3.040e-01
8.464e-01
5.201e-01
9.984e-01
6.448e-03
2.563e-02
9.987e-02
3.596e-01
9.211e-01
2.905e-01
8.245e-01
5.788e-01
9.752e-01
9.687e-02
3.499e-01
9.099e-01
3.278e-01
8.814e-01
4.180e-01
9.731e-01
1.046e-01
3.748e-01
9.373e-01
2.352e-01
7.194e-01
8.074e-01
6.220e-01
9.405e-01
2.240e-01
6.953e-01
8.474e-01
5.173e-01
9.988e-01
4.766e-03
1.897e-02
7.446e-02
2.757e-01
7.987e-01
6.431e-01
9.180e-01
3.010e-01
8.416e-01
5.333e-01
9.956e-01
1.770e-02
6.956e-02
2.589e-01
7.674e-01
7.139e-01
8.170e-01
5.982e-01
9.615e-01
1.482e-01
5.050e-01
9.999e-01
3.994e-04
1.597e-03
6.378e-03
2.535e-02
9.882e-02
3.562e-01
9.173e-01
3.034e-01
8.454e-01
5.228e-01
9.979e-01
8.299e-03
3.292e-02
1.273e-01
4.445e-01
9.877e-01
4.867e-02
1.852e-01
6.037e-01
9.570e-01
1.645e-01
5.498e-01
9.901e-01
3.932e-02
1.511e-01
5.130e-01
9.993e-01
2.723e-03
1.086e-02
4.297e-02
1.645e-01
5.498e-01
9.901e-01
3.925e-02
1.508e-01
5.123e-01
9.994e-01
2.431e-03
9.701e-03
3.843e-02
1.478e-01
5.038e-01
9.999e-01
2.334e-04
9.333e-04
3.730e-03
1.486e-02
5.857e-02
2.206e-01
6.877e-01
8.591e-01
4.841e-01
9.990e-01
4.034e-03
1.607e-02
6.324e-02
2.370e-01
7.233e-01
8.006e-01
6.386e-01
9.232e-01
2.837e-01
8.129e-01
6.084e-01
9.530e-01
1.791e-01
5.881e-01
9.689e-01
1.204e-01
4.237e-01
9.767e-01
9.091e-02
3.306e-01
8.852e-01
4.065e-01
9.650e-01
1.350e-01
4.671e-01
9.957e-01
1.723e-02
6.772e-02
2.525e-01
7.551e-01
7.398e-01
7.700e-01
7.084e-01
8.264e-01
5.740e-01
9.781e-01
8.563e-02
3.132e-01
8.604e-01
4.805e-01
9.985e-01
6.092e-03
2.422e-02
9.454e-02
3.424e-01
9.007e-01
3.579e-01
9.192e-01
2.969e-01
8.351e-01
5.509e-01
9.896e-01
4.110e-02
1.576e-01
5.311e-01
9.961e-01
1.545e-02
6.084e-02
2.286e-01
7.053e-01
8.314e-01
5.606e-01
9.853e-01
5.798e-02
2.185e-01
6.830e-01
8.661e-01
4.640e-01
9.948e-01
2.062e-02
8.080e-02
2.971e-01
8.353e-01
5.503e-01
9.899e-01
4.012e-02
1.540e-01
5.213e-01
9.982e-01
7.212e-03
2.864e-02
1.113e-01
3.956e-01
9.564e-01
1.668e-01
5.559e-01
9.875e-01
4.936e-02
1.877e-01
6.099e-01
9.517e-01
1.838e-01
6.001e-01
9.599e-01
1.540e-01
5.211e-01
9.982e-01
7.123e-03
2.829e-02
1.100e-01
3.915e-01
9.529e-01
1.796e-01
5.893e-01
9.681e-01
1.235e-01
4.329e-01
9.820e-01
7.064e-02
2.626e-01
7.746e-01
6.984e-01
8.425e-01
5.308e-01
9.962e-01
1.508e-02
5.940e-02
2.235e-01
6.942e-01
8.492e-01
5.122e-01
9.994e-01
2.381e-03
9.501e-03
3.764e-02
1.449e-01
4.956e-01
9.999e-01
3.052e-04
1.220e-03
4.875e-03
1.941e-02
7.612e-02
2.813e-01
8.087e-01
6.189e-01
9.435e-01
2.133e-01
6.712e-01
8.827e-01
4.140e-01
9.704e-01
1.147e-01
4.063e-01
9.649e-01
1.356e-01
4.688e-01
9.961e-01
1.550e-02
6.105e-02
2.293e-01
7.069e-01
8.288e-01
5.674e-01
9.818e-01
7.145e-02
2.654e-01
7.798e-01
6.869e-01
8.603e-01
4.808e-01
9.985e-01
5.918e-03
2.353e-02
9.191e-02
3.338e-01
8.896e-01
3.930e-01
9.542e-01
1.749e-01
5.772e-01
9.761e-01
9.318e-02
3.380e-01
8.950e-01
3.759e-01
9.384e-01
2.313e-01
7.112e-01
8.217e-01
5.861e-01
9.703e-01
1.152e-01
4.078e-01
9.660e-01
1.315e-01
4.569e-01
9.926e-01
2.951e-02
1.146e-01
4.058e-01
9.645e-01
1.370e-01
4.730e-01
9.971e-01
1.159e-02
4.582e-02
1.749e-01
5.772e-01
9.762e-01
9.304e-02
3.375e-01
8.944e-01
3.778e-01
9.402e-01
2.248e-01
6.970e-01
8.448e-01
5.244e-01
9.976e-01
9.539e-03
3.779e-02
1.455e-01
4.972e-01
1.000e+00
1.245e-04
4.979e-04
1.991e-03
7.947e-03
3.153e-02
1.222e-01
4.289e-01
9.798e-01
7.914e-02
2.915e-01
8.261e-01
5.746e-01
9.777e-01
8.703e-02
3.178e-01
8.673e-01
4.605e-01
9.937e-01
2.487e-02
9.701e-02
3.504e-01
9.105e-01
3.261e-01
8.790e-01
4.255e-01
9.778e-01
8.686e-02
3.173e-01
8.664e-01
4.629e-01
9.945e-01
2.186e-02
8.552e-02
3.128e-01
8.599e-01
4.820e-01
9.987e-01
5.164e-03
2.055e-02
8.051e-02
2.961e-01
8.337e-01
5.546e-01
9.881e-01
4.705e-02
1.793e-01
5.887e-01
9.685e-01
1.219e-01
4.281e-01
9.793e-01
8.094e-02
2.976e-01
8.361e-01
5.483e-01
9.907e-01
3.692e-02
1.422e-01
4.880e-01
9.994e-01
2.309e-03
9.215e-03
3.652e-02
1.407e-01
4.837e-01
9.989e-01
4.232e-03
1.686e-02
6.629e-02
2.476e-01
7.452e-01
7.596e-01
7.305e-01
7.875e-01
6.694e-01
8.852e-01
4.065e-01
9.650e-01
1.350e-01
4.670e-01
9.957e-01
1.731e-02
6.803e-02
2.536e-01
7.572e-01
7.354e-01
7.783e-01
6.902e-01
8.553e-01
4.950e-01
9.999e-01
4.010e-04
1.604e-03
6.404e-03
2.545e-02
9.922e-02
3.575e-01
9.188e-01
2.986e-01
8.377e-01
5.439e-01
9.923e-01
3.056e-02
1.185e-01
4.178e-01
9.730e-01
1.052e-01
3.764e-01
9.389e-01
2.294e-01
7.071e-01
8.285e-01
5.684e-01
9.813e-01
7.340e-02
2.721e-01
7.922e-01
6.585e-01
8.995e-01
3.616e-01
9.234e-01
2.830e-01
8.116e-01
6.117e-01
9.501e-01
1.897e-01
6.149e-01
9.472e-01
2.000e-01
6.399e-01
9.217e-01
2.887e-01
8.213e-01
5.870e-01
9.697e-01
1.174e-01
4.143e-01
9.706e-01
1.140e-01
4.040e-01
9.631e-01
1.420e-01
4.875e-01
9.994e-01
2.506e-03
9.998e-03
3.959e-02
1.521e-01
5.158e-01
9.990e-01
4.012e-03
1.599e-02
6.292e-02
2.358e-01
7.209e-01
8.049e-01
6.283e-01
9.342e-01
2.459e-01
7.417e-01
7.663e-01
7.164e-01
8.126e-01
6.090e-01
9.524e-01
1.812e-01
5.935e-01
9.651e-01
1.349e-01
4.667e-01
9.956e-01
1.770e-02
6.953e-02
2.588e-01
7.673e-01
7.142e-01
8.164e-01
5.996e-01
9.603e-01
1.524e-01
5.166e-01
9.989e-01
4.423e-03
1.761e-02
6.921e-02
2.577e-01
7.651e-01
7.188e-01
8.085e-01
6.193e-01
9.431e-01
2.147e-01
6.745e-01
8.782e-01
4.279e-01
9.792e-01
8.148e-02
2.994e-01
8.390e-01
5.403e-01
9.935e-01
2.581e-02
1.006e-01
3.619e-01
9.237e-01
2.819e-01
8.098e-01
6.161e-01
9.461e-01
2.041e-01
6.499e-01
9.101e-01
3.272e-01
8.805e-01
4.209e-01
9.750e-01
9.761e-02
3.523e-01
9.128e-01
3.185e-01
8.683e-01
4.576e-01
9.928e-01
2.861e-02
1.111e-01
3.952e-01
9.560e-01
1.681e-01
5.593e-01
9.859e-01
5.548e-02
2.096e-01
6.627e-01
8.941e-01
3.788e-01
9.413e-01
2.212e-01
6.890e-01
8.571e-01
4.901e-01
9.996e-01
1.583e-03
6.321e-03
2.512e-02
9.797e-02
3.535e-01
9.141e-01
3.139e-01
8.615e-01
4.772e-01
9.979e-01
8.305e-03
3.294e-02
1.274e-01
4.448e-01
9.878e-01
4.820e-02
1.835e-01
5.993e-01
9.606e-01
1.515e-01
5.142e-01
9.992e-01
3.238e-03
1.291e-02
5.098e-02
1.935e-01
6.243e-01
9.382e-01
2.319e-01
7.126e-01
8.193e-01
5.922e-01
9.660e-01
1.315e-01
4.567e-01
9.925e-01
2.974e-02
1.154e-01
4.084e-01
9.664e-01
1.297e-01
4.515e-01
9.906e-01
3.726e-02
1.435e-01
4.915e-01
9.997e-01
1.142e-03
4.565e-03
1.818e-02
7.138e-02
2.651e-01
7.794e-01
6.878e-01
8.589e-01
4.847e-01
9.991e-01
3.730e-03
1.486e-02
5.857e-02
2.206e-01
6.876e-01
8.592e-01
4.840e-01
9.990e-01
4.074e-03
1.623e-02
6.387e-02
2.392e-01
7.278e-01
7.924e-01
6.581e-01
9.000e-01
3.599e-01
9.215e-01
2.894e-01
8.226e-01
5.837e-01
9.720e-01
1.089e-01
3.881e-01
9.499e-01
1.904e-01
6.166e-01
9.456e-01
2.057e-01
6.537e-01
9.056e-01
3.421e-01
9.003e-01
3.592e-01
9.206e-01
2.922e-01
8.273e-01
5.714e-01
9.796e-01
7.997e-02
2.943e-01
8.307e-01
5.625e-01
9.844e-01
6.144e-02
2.307e-01
7.098e-01
8.239e-01
5.804e-01
9.741e-01
1.009e-01
3.628e-01
9.247e-01
2.786e-01
8.040e-01
6.303e-01
9.321e-01
2.532e-01
7.564e-01
7.369e-01
7.754e-01
6.965e-01
8.455e-01
5.226e-01
9.980e-01
8.122e-03
3.222e-02
1.247e-01
4.367e-01
9.840e-01
6.302e-02
2.362e-01
7.216e-01
8.036e-01
6.314e-01
9.310e-01
2.571e-01
7.639e-01
7.214e-01
8.040e-01
6.303e-01
9.321e-01
2.532e-01
7.564e-01
7.370e-01
7.754e-01
6.966e-01
8.454e-01
5.229e-01
9.979e-01
8.378e-03
3.323e-02
1.285e-01
4.480e-01
9.892e-01
4.284e-02
1.640e-01
5.485e-01
9.906e-01
3.728e-02
1.435e-01
4.918e-01
9.997e-01
1.084e-03
4.333e-03
1.726e-02
6.784e-02
2.529e-01
7.558e-01
7.382e-01
7.731e-01
7.018e-01
8.372e-01
5.453e-01
9.918e-01
3.259e-02
1.261e-01
4.408e-01
9.860e-01
5.520e-02
2.086e-01
6.604e-01
8.971e-01
3.693e-01
9.316e-01
2.548e-01
7.595e-01
7.307e-01
7.871e-01
6.704e-01
8.839e-01
4.104e-01
9.679e-01
1.242e-01
4.351e-01
9.832e-01
6.617e-02
2.472e-01
7.443e-01
7.613e-01
7.270e-01
7.940e-01
6.544e-01
9.047e-01
3.449e-01
9.038e-01
3.477e-01
9.072e-01
3.367e-01
8.933e-01
3.812e-01
9.436e-01
2.130e-01
6.705e-01
8.837e-01
4.111e-01
9.684e-01
1.225e-01
4.301e-01
9.805e-01
7.660e-02
2.829e-01
8.115e-01
6.118e-01
9.500e-01
1.901e-01
6.159e-01
9.463e-01
2.033e-01
6.479e-01
9.125e-01
3.194e-01
8.696e-01
4.536e-01
9.914e-01
3.419e-02
1.321e-01
4.586e-01
9.931e-01
2.730e-02
1.062e-01
3.797e-01
9.421e-01
2.180e-01
6.819e-01
8.676e-01
4.595e-01
9.935e-01
2.601e-02
1.013e-01
3.643e-01
9.263e-01
2.731e-01
7.940e-01
6.542e-01
9.049e-01
3.442e-01
9.029e-01
3.506e-01
9.107e-01
3.253e-01
8.780e-01
4.286e-01
9.796e-01
8.001e-02
2.944e-01
8.309e-01
5.619e-01
9.847e-01
6.036e-02
2.269e-01
7.016e-01
8.374e-01
5.446e-01
9.920e-01
3.164e-02
1.226e-01
4.302e-01
9.805e-01
7.652e-02
2.827e-01
8.111e-01
6.130e-01
9.489e-01
1.938e-01
6.249e-01
9.376e-01
2.342e-01
7.174e-01
8.110e-01
6.131e-01
9.489e-01
1.940e-01
6.256e-01
9.369e-01
2.364e-01
7.220e-01
8.029e-01
6.331e-01
9.291e-01
2.635e-01
7.762e-01
6.949e-01
8.481e-01
5.154e-01
9.990e-01
3.800e-03
1.514e-02
5.965e-02
2.244e-01
6.961e-01
8.462e-01
5.206e-01
9.983e-01
6.762e-03
2.687e-02
1.046e-01
3.746e-01
9.371e-01
2.359e-01
7.211e-01
8.045e-01
6.290e-01
9.334e-01
2.487e-01
7.474e-01
7.552e-01
7.394e-01
7.707e-01
7.070e-01
8.287e-01
5.679e-01
9.816e-01
7.237e-02
2.685e-01
7.857e-01
6.736e-01
8.795e-01
4.239e-01
9.768e-01
9.052e-02
3.293e-01
8.834e-01
4.119e-01
9.689e-01
1.204e-01
4.236e-01
9.767e-01
9.111e-02
3.312e-01
8.861e-01
4.038e-01
9.630e-01
1.427e-01
4.893e-01
9.995e-01
1.838e-03
7.339e-03
2.914e-02
1.132e-01
4.014e-01
9.611e-01
1.494e-01
5.082e-01
9.997e-01
1.080e-03
4.314e-03
1.718e-02
6.754e-02
2.519e-01
7.538e-01
7.423e-01
7.652e-01
7.186e-01
8.089e-01
6.183e-01
9.440e-01
2.115e-01
6.670e-01
8.885e-01
3.964e-01
9.571e-01
1.644e-01
5.494e-01
9.902e-01
3.874e-02
1.490e-01
5.071e-01
9.998e-01
8.043e-04
3.215e-03
1.282e-02
5.061e-02
1.922e-01
6.210e-01
9.414e-01
2.207e-01
6.879e-01
8.588e-01
4.851e-01
9.991e-01
3.549e-03
1.415e-02
5.578e-02
2.107e-01
6.652e-01
8.909e-01
3.888e-01
9.506e-01
1.879e-01
6.105e-01
9.512e-01
1.857e-01
6.049e-01
9.560e-01
1.682e-01
5.596e-01
9.858e-01
5.602e-02
2.115e-01
6.671e-01
8.883e-01
3.969e-01
9.574e-01
1.630e-01
5.457e-01
9.917e-01
3.310e-02
1.280e-01
4.465e-01
9.885e-01
4.528e-02
1.729e-01
5.720e-01
9.792e-01
8.130e-02
2.988e-01
8.380e-01
5.430e-01
9.926e-01
2.933e-02
1.139e-01
4.037e-01
9.629e-01
1.429e-01
4.899e-01
9.996e-01
1.632e-03
6.516e-03
2.589e-02
1.009e-01
3.628e-01
9.248e-01
2.783e-01
8.035e-01
6.316e-01
9.307e-01
2.580e-01
7.657e-01
7.176e-01
8.106e-01
6.141e-01
9.480e-01
1.974e-01
6.336e-01
9.286e-01
2.654e-01
7.798e-01
6.869e-01
8.602e-01
4.810e-01
9.986e-01
5.770e-03
2.295e-02
8.969e-02
3.266e-01
8.797e-01
4.234e-01
9.765e-01
9.178e-02
3.334e-01
8.890e-01
3.947e-01
9.557e-01
1.695e-01
5.629e-01
9.841e-01
6.240e-02
2.340e-01
7.170e-01
8.116e-01
6.115e-01
9.502e-01
1.891e-01
6.134e-01
9.486e-01
1.951e-01
6.282e-01
9.342e-01
2.458e-01
7.416e-01
7.666e-01
7.157e-01
8.139e-01
6.059e-01
9.551e-01
1.714e-01
5.681e-01
9.815e-01
7.275e-02
2.698e-01
7.881e-01
6.680e-01
8.872e-01
4.005e-01
9.604e-01
1.523e-01
5.163e-01
9.989e-01
4.257e-03
1.696e-02
6.667e-02
2.489e-01
7.478e-01
7.543e-01
7.413e-01
7.672e-01
7.145e-01
8.160e-01
6.007e-01
9.595e-01
1.556e-01
5.256e-01
9.974e-01
1.042e-02
4.124e-02
1.582e-01
5.326e-01
9.957e-01
1.694e-02
6.661e-02
2.487e-01
7.473e-01
7.553e-01
7.393e-01
7.709e-01
7.065e-01
8.295e-01
5.657e-01
9.827e-01
6.791e-02
2.532e-01
7.564e-01
7.371e-01
7.751e-01
6.972e-01
8.444e-01
5.255e-01
9.974e-01
1.038e-02
4.108e-02
1.576e-01
5.310e-01
9.962e-01
1.532e-02
6.035e-02
2.268e-01
7.015e-01
8.376e-01
5.441e-01
9.922e-01
3.090e-02
1.198e-01
4.217e-01
9.755e-01
9.563e-02
3.459e-01
9.051e-01
3.437e-01
9.023e-01
3.526e-01
9.131e-01
3.175e-01
8.667e-01
4.620e-01
9.942e-01
2.294e-02
8.965e-02
3.265e-01
8.795e-01
4.238e-01
9.768e-01
9.076e-02
3.301e-01
8.845e-01
4.086e-01
9.666e-01
1.293e-01
4.503e-01
9.901e-01
3.919e-02
1.506e-01
5.117e-01
9.995e-01
2.194e-03
8.757e-03
3.472e-02
1.341e-01
4.644e-01
9.949e-01
2.021e-02
7.919e-02
2.917e-01
8.264e-01
5.738e-01
9.782e-01
8.532e-02
3.122e-01
8.589e-01
4.849e-01
9.991e-01
3.668e-03
1.462e-02
5.761e-02
2.172e-01
6.800e-01
8.704e-01
4.513e-01
9.905e-01
3.755e-02
1.446e-01
4.947e-01
9.999e-01
4.550e-04
1.819e-03
7.264e-03
2.884e-02
1.120e-01
3.980e-01
9.584e-01
1.596e-01
5.365e-01
9.947e-01
2.123e-02
8.312e-02
3.049e-01
8.477e-01
5.165e-01
9.989e-01
4.344e-03
1.730e-02
6.801e-02
2.535e-01
7.570e-01
7.358e-01
7.777e-01
6.916e-01
8.531e-01
5.013e-01
1.000e+00
2.548e-05
1.019e-04
4.076e-04
1.630e-03
6.508e-03
2.586e-02
1.008e-01
3.625e-01
9.244e-01
2.796e-01
8.058e-01
6.261e-01
9.364e-01
2.381e-01
7.256e-01
7.963e-01
6.488e-01
9.115e-01
3.227e-01
8.742e-01
4.398e-01
9.855e-01
5.723e-02
2.158e-01
6.770e-01
8.747e-01
4.383e-01
9.848e-01
6.007e-02
2.258e-01
6.993e-01
8.411e-01
5.347e-01
9.952e-01
1.913e-02
7.506e-02
2.777e-01
8.024e-01
6.343e-01
9.278e-01
2.678e-01
7.844e-01
6.764e-01
8.755e-01
4.360e-01
9.836e-01
6.449e-02
2.413e-01
7.323e-01
7.841e-01
6.772e-01
8.745e-01
4.391e-01
9.852e-01
5.845e-02
2.201e-01
6.867e-01
8.606e-01
4.800e-01
9.984e-01
6.405e-03
2.546e-02
9.923e-02
3.575e-01
9.188e-01
2.984e-01
8.374e-01
5.447e-01
9.920e-01
3.175e-02
1.230e-01
4.314e-01
9.812e-01
7.379e-02
2.734e-01
7.946e-01
6.529e-01
9.065e-01
3.391e-01
8.965e-01
3.711e-01
9.336e-01
2.481e-01
7.461e-01
7.578e-01
7.343e-01
7.805e-01
6.853e-01
8.627e-01
4.738e-01
9.972e-01
1.097e-02
4.340e-02
1.661e-01
5.540e-01
9.884e-01
4.604e-02
1.757e-01
5.793e-01
9.748e-01
9.810e-02
3.539e-01
9.146e-01
3.124e-01
8.592e-01
4.840e-01
9.990e-01
4.101e-03
1.634e-02
6.428e-02
2.406e-01
7.308e-01
7.869e-01
6.708e-01
8.833e-01
4.123e-01
9.692e-01
1.193e-01
4.204e-01
9.746e-01
9.884e-02
3.563e-01
9.174e-01
3.032e-01
8.451e-01
5.236e-01
9.978e-01
8.854e-03
3.510e-02
1.355e-01
4.685e-01
9.960e-01
1.581e-02
6.223e-02
2.334e-01
7.158e-01
8.138e-01
6.062e-01
9.549e-01
1.723e-01
5.704e-01
9.802e-01
7.767e-02
2.866e-01
8.178e-01
5.961e-01
9.631e-01
1.423e-01
4.882e-01
9.994e-01
2.214e-03
8.836e-03
3.503e-02
1.352e-01
4.677e-01
9.958e-01
1.660e-02
6.528e-02
2.441e-01
7.380e-01
7.734e-01
7.011e-01
8.382e-01
5.424e-01
9.928e-01
2.850e-02
1.108e-01
3.939e-01
9.550e-01
1.719e-01
5.693e-01
9.808e-01
7.535e-02
2.787e-01
8.041e-01
6.301e-01
9.323e-01
2.525e-01
7.549e-01
7.401e-01
7.695e-01
7.096e-01
8.243e-01
5.793e-01
9.749e-01
9.801e-02
3.536e-01
9.143e-01
3.135e-01
8.608e-01
4.793e-01
9.983e-01
6.864e-03
2.727e-02
1.061e-01
3.793e-01
9.418e-01
2.194e-01
6.850e-01
8.631e-01
4.728e-01
9.970e-01
1.182e-02
4.674e-02
1.782e-01
5.858e-01
9.705e-01
1.143e-01
4.051e-01
9.639e-01
1.390e-01
4.788e-01
9.982e-01
7.173e-03
2.849e-02
1.107e-01
3.938e-01
9.549e-01
1.724e-01
5.707e-01
9.800e-01
7.833e-02
2.888e-01
8.215e-01
5.865e-01
9.701e-01
1.162e-01
4.107e-01
9.681e-01
1.236e-01
4.332e-01
9.822e-01
7.002e-02
2.605e-01
7.705e-01
7.073e-01
8.281e-01
5.695e-01
9.807e-01
7.573e-02
2.800e-01
8.064e-01
6.245e-01
9.380e-01
2.327e-01
7.142e-01
8.164e-01
5.995e-01
9.604e-01
1.521e-01
5.158e-01
9.990e-01
3.988e-03
1.589e-02
6.254e-02
2.345e-01
7.181e-01
8.098e-01
6.162e-01
9.460e-01
2.043e-01
6.503e-01
9.096e-01
3.289e-01
8.828e-01
4.137e-01
9.702e-01
1.156e-01
4.089e-01
9.668e-01
1.284e-01
4.478e-01
9.891e-01
4.315e-02
1.651e-01
5.515e-01
9.894e-01
4.198e-02
1.609e-01
5.400e-01
9.936e-01
2.539e-02
9.900e-02
3.568e-01
9.180e-01
3.013e-01
8.420e-01
5.321e-01
9.959e-01
1.646e-02
6.477e-02
2.423e-01
7.344e-01
7.803e-01
6.858e-01
8.619e-01
4.760e-01
9.977e-01
9.187e-03
3.641e-02
1.403e-01
4.826e-01
9.988e-01
4.858e-03
1.934e-02
7.586e-02
2.804e-01
8.071e-01
6.227e-01
9.398e-01
2.264e-01
7.007e-01
8.389e-01
5.406e-01
9.934e-01
2.614e-02
1.018e-01
3.658e-01
9.280e-01
2.673e-01
7.835e-01
6.786e-01
8.724e-01
4.453e-01
9.880e-01
4.736e-02
1.805e-01
5.916e-01
9.664e-01
1.297e-01
4.516e-01
9.906e-01
3.718e-02
1.432e-01
4.907e-01
9.997e-01
1.383e-03
5.525e-03
2.198e-02
8.597e-02
3.143e-01
8.621e-01
4.755e-01
9.976e-01
9.547e-03
3.782e-02
1.456e-01
4.975e-01
1.000e+00
9.782e-05
3.912e-04
1.564e-03
6.248e-03
2.483e-02
9.687e-02
3.499e-01
9.099e-01
3.278e-01
8.814e-01
4.180e-01
9.731e-01
1.046e-01
3.745e-01
9.370e-01
2.360e-01
7.212e-01
8.043e-01
6.296e-01
9.328e-01
2.506e-01
7.511e-01
7.477e-01
7.546e-01
7.408e-01
7.681e-01
7.124e-01
8.195e-01
5.917e-01
9.664e-01
1.299e-01
4.522e-01
9.909e-01
3.624e-02
1.397e-01
4.807e-01
9.985e-01
5.937e-03
2.361e-02
9.220e-02
3.348e-01
8.908e-01
3.890e-01
9.507e-01
1.873e-01
6.090e-01
9.525e-01
1.809e-01
5.928e-01
9.656e-01
1.330e-01
4.613e-01
9.940e-01
2.378e-02
9.286e-02
3.369e-01
8.937e-01
3.801e-01
9.425e-01
2.167e-01
6.789e-01
8.720e-01
4.464e-01
9.885e-01
4.541e-02
1.734e-01
5.733e-01
9.785e-01
8.413e-02
3.082e-01
8.528e-01
5.020e-01
1.000e+00
6.374e-05
2.549e-04
1.020e-03
4.074e-03
1.623e-02
6.386e-02
2.391e-01
7.278e-01
7.924e-01
6.580e-01
9.002e-01
3.594e-01
9.209e-01
2.914e-01
8.259e-01
5.752e-01
9.774e-01
8.846e-02
3.225e-01
8.740e-01
4.404e-01
9.858e-01
5.598e-02
2.114e-01
6.668e-01
8.887e-01
3.956e-01
9.564e-01
1.669e-01
5.562e-01
9.874e-01
4.995e-02
1.898e-01
6.152e-01
9.470e-01
2.009e-01
6.423e-01
9.191e-01
2.976e-01
8.361e-01
5.482e-01
9.907e-01
3.683e-02
1.419e-01
4.870e-01
9.993e-01
2.682e-03
1.070e-02
4.234e-02
1.622e-01
5.435e-01
9.924e-01
3.006e-02
1.166e-01
4.121e-01
9.691e-01
1.197e-01
4.216e-01
9.754e-01
9.593e-02
3.469e-01
9.063e-01
3.398e-01
8.974e-01
3.684e-01
9.307e-01
2.580e-01
7.657e-01
7.176e-01
8.107e-01
6.139e-01
9.481e-01
1.969e-01
6.326e-01
9.297e-01
2.615e-01
7.724e-01
7.032e-01
8.348e-01
5.516e-01
9.893e-01
4.215e-02
1.615e-01
5.416e-01
9.931e-01
2.754e-02
1.071e-01
3.826e-01
9.449e-01
2.084e-01
6.598e-01
8.978e-01
3.669e-01
9.292e-01
2.633e-01
7.759e-01
6.956e-01
8.470e-01
5.185e-01
9.986e-01
5.446e-03
2.167e-02
8.478e-02
3.104e-01
8.562e-01
4.925e-01
9.998e-01
8.908e-04
3.560e-03
1.419e-02
5.595e-02
2.113e-01
6.666e-01
8.890e-01
3.946e-01
9.556e-01
1.697e-01
5.637e-01
9.838e-01
6.387e-02
2.392e-01
7.279e-01
7.923e-01
6.583e-01
8.998e-01
3.606e-01
9.223e-01
2.866e-01
8.178e-01
5.960e-01
9.631e-01
1.422e-01
4.878e-01
9.994e-01
2.379e-03
9.493e-03
3.761e-02
1.448e-01
4.953e-01
9.999e-01
3.560e-04
1.424e-03
5.686e-03
2.262e-02
8.842e-02
3.224e-01
8.738e-01
4.410e-01
9.861e-01
5.498e-02
2.078e-01
6.586e-01
8.994e-01
3.619e-01
9.237e-01
2.819e-01
8.098e-01
6.161e-01
9.461e-01
2.041e-01
6.499e-01
9.102e-01
3.271e-01
8.804e-01
4.212e-01
9.752e-01
9.692e-02
3.501e-01
9.101e-01
3.271e-01
8.805e-01
4.210e-01
9.750e-01
9.735e-02
3.515e-01
9.118e-01
3.217e-01
8.729e-01
4.439e-01
9.874e-01
4.968e-02
1.889e-01
6.128e-01
9.491e-01
1.932e-01
6.234e-01
9.391e-01
2.287e-01
7.057e-01
8.308e-01
5.622e-01
9.845e-01
6.101e-02
2.292e-01
7.066e-01
8.293e-01
5.663e-01
9.824e-01
6.911e-02
2.573e-01
7.644e-01
7.203e-01
8.059e-01
6.258e-01
9.367e-01
2.372e-01
7.238e-01
7.997e-01
6.407e-01
9.208e-01
2.918e-01
8.266e-01
5.733e-01
9.785e-01
8.420e-02
3.084e-01
8.532e-01
5.010e-01
1.000e+00
1.549e-05
6.196e-05
2.478e-04
9.910e-04
3.960e-03
1.578e-02
6.212e-02
2.330e-01
7.149e-01
8.152e-01
6.025e-01
9.580e-01
1.610e-01
5.404e-01
9.935e-01
2.600e-02
1.013e-01
3.641e-01
9.261e-01
2.737e-01
7.951e-01
6.516e-01
9.081e-01
3.338e-01
8.895e-01
3.931e-01
9.543e-01
1.745e-01
5.761e-01
9.768e-01
9.049e-02
3.292e-01
8.833e-01
4.123e-01
9.692e-01
1.193e-01
4.202e-01
9.745e-01
9.929e-02
3.577e-01
9.190e-01
2.976e-01
8.361e-01
5.481e-01
9.908e-01
3.665e-02
1.412e-01
4.851e-01
9.991e-01
3.548e-03
1.414e-02
5.577e-02
2.106e-01
6.651e-01
8.910e-01
3.884e-01
9.502e-01
1.894e-01
6.140e-01
9.480e-01
1.971e-01
6.330e-01
9.292e-01
2.630e-01
7.753e-01
6.968e-01
8.450e-01
5.239e-01
9.977e-01
9.108e-03
3.610e-02
1.392e-01
4.793e-01
9.983e-01
6.872e-03
2.730e-02
1.062e-01
3.798e-01
9.422e-01
2.180e-01
6.818e-01
8.678e-01
4.589e-01
9.932e-01
